import test_tabs { BrowserTab, css, open_tab, wait }

import ../helpers/page { figures, go_to, open_farm, play_night }
import ../rules/farm { Farm }

with test_tabs

fn help_on_undo(tab: BrowserTab) -> Text {
  tab.click("How to play")
  tab.texts(css(".help li")).filter(it => it.lower_ascii().contains("undo")).join(" ")
}

test "a reload ends Undo, and the help says so" {
  tab = open_farm(Farm(1))
  tab.click(css(".sell"))
  tab.reload()
  expect figures(tab) == ["1", "7", "50"] and tab.is_disabled("Undo")
  expect help_on_undo(tab).contains("until lights out, a reload or a deal in another tab")
}

table Event    | phrase: Str {
  night        | "lights out"
  reload       | "a reload"
  distant_deal | "a deal in another tab"
  second_tab   | "opening another tab"
  hiding       | "leaving the tab"
  looking      | "looking elsewhere"
}

test "the help names an event as the end of Undo just if it is one" {
  set_time_limit(120s)
  event = each(Event.all)
  tab = open_farm(Farm(1))
  tab.click(css(".sell"))
  match event {
    :night => play_night(tab)
    :reload => tab.reload()
    :distant_deal => open_tab("/").click("Buy A bold leader")
    :second_tab => _ = open_tab("/")
    :hiding => {
      tab.hide()
      wait(1m)
      tab.show()
    }
    :looking => go_to(tab, "Pasture")
  }

  has_ended = tab.is_disabled("Undo")
  expect help_on_undo(tab).contains(event.phrase) == has_ended
}

test "the help explains the fair, and where its discount stops" {
  tab = open_farm(Farm(1))
  tab.click("How to play")
  expect tab.texts(css(".help li")).filter(it => it.contains("fair")) == [
    "The fair comes on the day before every fifth night, when the dealer takes a fifth off each "
      + "lot, though he never asks less than its sheep would sell for.",
  ]
}
