import test_tabs { BrowserTab, css }

import ../player { figures, open_farm }
import ../rules/farm { Farm }

with test_tabs

fn help_on_undo(tab: BrowserTab) -> Text {
  tab.click("How to play")
  tab.texts(css(".help li")).filter(it => it.lower_ascii().contains("undo")).join(" ")
}

test "a reload ends Undo, and the help says so" {
  tab = open_farm(Farm(1))
  tab.click(css(".sell"))
  tab.reload()
  expect figures(tab) == ["1", "7", "50"] and tab.is_disabled("Undo")
  expect help_on_undo(tab).contains("until lights out, a reload or a deal in another tab")
}
