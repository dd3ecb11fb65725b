// What the page tests share.
import json
import test_tabs { BrowserTab, css, open_blank_tab }

import ./rules/farm { Farm }

// Opens the page with this game saved. Few frames are drawn, to keep the tests quick.
pub fn open_farm(farm: Farm) -> BrowserTab {
  tab = open_blank_tab()
  tab.store(:local, "farm", json.encode(farm))
  tab.set_frame_rate(5)
  tab.visit("/")
  tab
}

// The night, the size of the flock and the coins.
pub fn figures(tab: BrowserTab) -> List<Text> { tab.texts(css(".figures dd")) }

pub fn signs(tab: BrowserTab) -> List<Text> { tab.texts(css("button.plot b")) }

pub fn verdict(tab: BrowserTab) -> List<Text> { tab.texts(css(".verdict h2, .explanation")) }

pub fn go_to(tab: BrowserTab, name: Str) { tab.click(css("button.plot", showing: name)) }
