// What Undo takes back, and what ends it.
import json
import test_tabs { BrowserTab, css, open_tab, wait }

import ./helpers/farms { shopper }
import ./helpers/page { figures, go_to, open_farm, play_night }
import ./rules/farm { Farm }
import ./rules/street { House }

with test_tabs

test "Undo takes back today's deals, and not last night's" {
  tab = open_farm(shopper(100))
  expect tab.is_disabled("Undo")
  tab.click("Buy A bold leader")
  tab.click("Buy 2 timid sheep")
  tab.click("Undo")
  expect figures(tab) == ["1", "8", "60"] and tab.is_visible("2 timid sheep")

  tab.click("Lights out")
  expect tab.count(css(".market")) == 0
  tab.click("Skip to morning")
  tab.click("Start the next day")
  expect tab.is_disabled("Undo")
}

test "Undo can't erase a night that another tab has played, even before this one hears of it" {
  tab = open_farm(shopper(100))
  tab.click("Buy A family of 2")
  tab.click("Buy A bold leader")
  var elsewhere = shopper(100)
  elsewhere.make(:buy(:family, House.baker))
  elsewhere.make(:buy(:leader, House.baker))
  elsewhere.pass_night()
  tab.store(:local, "farm", json.encode(elsewhere), is_heard: false)

  // A deal that's made after that night can be undone, but nothing before it.
  if each(false, true) {
    wait(1s)
    tab.click("Buy 2 timid sheep")
    wait(1s)
    tab.click("Buy {elsewhere.market[5].sheep.size} timid sheep")
    expect figures(tab)[..2] == ["2", "{10 + elsewhere.market[5].sheep.size}"]
  }

  tab.click("Undo")
  expect figures(tab) == ["2", "10", "90"] and tab.is_disabled("Undo")
  tab.reload()
  expect figures(tab) == ["2", "10", "90"]
}

fn help_on_undo(tab: BrowserTab) -> Text {
  tab.click("How to play")
  tab.texts(css(".help li")).filter(it => it.lower_ascii().contains("undo")).join(" ")
}

test "a reload ends Undo, and the help says so" {
  tab = open_farm(Farm(1))
  tab.click(css(".sell"))
  tab.reload()
  expect figures(tab) == ["1", "7", "50"] and tab.is_disabled("Undo")
  expect help_on_undo(tab).contains("until lights out, a reload or a deal in another tab")
}

table Event    | phrase: Str {
  night        | "lights out"
  reload       | "a reload"
  distant_deal | "a deal in another tab"
  second_tab   | "opening another tab"
  hiding       | "leaving the tab"
  looking      | "looking elsewhere"
}

test "the help names an event as the end of Undo just if it is one" {
  set_time_limit(120s)
  event = each(Event.all)
  tab = open_farm(Farm(1))
  tab.click(css(".sell"))
  match event {
    :night => play_night(tab)
    :reload => tab.reload()
    :distant_deal => open_tab("/").click("Buy A bold leader")
    :second_tab => _ = open_tab("/")
    :hiding => {
      tab.hide()
      wait(1m)
      tab.show()
    }
    :looking => go_to(tab, "Pasture")
  }

  has_ended = tab.is_disabled("Undo")
  expect help_on_undo(tab).contains(event.phrase) == has_ended
}
