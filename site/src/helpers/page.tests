// Opens the page, reads it and presses its buttons, as a player would.
import json
import test_tabs { BrowserTab, css, in_row, open_blank_tab, role, wait }

import ./screens { Screen, resize_to }
import ../rules/farm { Farm }

// It's low, to keep the tests quick.
const frames_a_second = 5

// Opens the page with this game saved. With no `screen`, it's 1280 by 800 and has a mouse.
pub fn open_farm(farm: Farm, screen: Screen? = none) -> BrowserTab {
  open_save(json.encode(farm), screen)
}

// With no `text`, nothing is saved.
pub fn open_save(text: Str?, screen: Screen? = none) -> BrowserTab {
  tab = open_blank_tab()
  if screen is some(device) {
    if device.has_touch { tab.add_touch_screen() }
    resize_to(tab, device)
  }

  tab.store(:local, "farm", text)
  tab.set_frame_rate(frames_a_second)
  tab.visit("/")
  tab
}

// The canvas shows a change only at its next frame, and a new page paints nothing in its first.
pub fn wait_two_frames() { wait(2s / frames_a_second) }

// Puts another game in an open tab. Chromium smooths letters differently from one tab to the next,
// so pictures of lettering can only be compared within one.
pub fn swap_farm(tab: BrowserTab, farm: Farm) {
  tab.store(:local, "farm", json.encode(farm))
  wait_two_frames()
}

pub fn saved_farm(tab: BrowserTab) -> Farm { json.decode<Farm>(tab.stored(:local, "farm") else "") }

// The night, the size of the flock and the coins.
pub fn figures(tab: BrowserTab) -> List<Text> { tab.texts(css(".figures dd")) }

pub fn signs(tab: BrowserTab) -> List<Text> { tab.texts(css("button.plot b")) }

pub fn verdict(tab: BrowserTab) -> List<Text> { tab.texts(css(".verdict h2, .explanation")) }

// What each lot costs today, and the usual prices that are struck through.
pub fn prices(tab: BrowserTab) -> List<Text> { tab.texts(css(".market button .price")) }

pub fn struck(tab: BrowserTab) -> List<Text> { tab.texts(css(".market s")) }

// What's written beside the round-up's button, which is enabled just when that's a gain.
pub fn offer(tab: BrowserTab) -> Text {
  text = tab.texts(css(".round-up small")).join("|")
  expect tab.is_disabled("Round up the lane") == (text == "The dog can’t do better")
  text
}

pub fn is_on_card(tab: BrowserTab, name: Str) -> Bool { tab.has_text(css(".sheep-card h2"), name) }

pub fn tells_of_lost_save(tab: BrowserTab) -> Bool {
  tab.is_visible("Your saved game couldn’t be read, so this is a new one.")
}

pub fn go_to(tab: BrowserTab, name: Str) { tab.click(css("button.plot", showing: name)) }

// Ticks a sheep in the flock book.
pub fn tick(tab: BrowserTab, name: Str) { tab.click(in_row(name, role(:checkbox))) }

pub fn play_night(tab: BrowserTab) {
  tab.click("Lights out")
  tab.click("Skip to morning")
  tab.click("Start the next day")
}

pub fn start_new_game(tab: BrowserTab) {
  tab.click("How to play")
  tab.click("New game")
  tab.click("Start over")
}
