// Several tabs that share one game.
import json
import test_tabs { css, open_tab }

import ./helpers/canvas { stage }
import ./helpers/farms { busy_farm, shopper, tobias_passed_over }
import ./helpers/flocks { ladder }
import ./helpers/page { figures, go_to, open_farm, saved_farm, signs, start_new_game, verdict }
import ./rules/farm { Farm, farm_with }

with test_tabs

test "two tabs share one farm, and neither can undo the other's deal" {
  first = open_farm(shopper(100))
  second = open_tab("/")
  first.click("Buy 2 timid sheep")
  second.click("Buy A bold leader")
  expect figures(first) == ["1", "10", "54"] and figures(second) == figures(first)
  expect first.is_disabled("Undo")
}

test "when another tab starts over, the stage goes back to the first house, and deals go there" {
  first = open_farm(farm_with([ladder(8), ladder(5)], [1, 1]))
  go_to(first, "Young Tobias")
  second = open_tab("/")
  start_new_game(second)
  expect first.name_of(stage()) == "Mrs Crumb’s bedroom" and verdict(first)[0] == "Stalls at 3 of 8"

  first.click("Buy A bold leader")
  expect signs(first) == ["0", "8/8"] and verdict(first)[0] == "Asleep after 8 sheep"
}

test "a tab that hasn't heard of another's night doesn't buy from tomorrow's market" {
  tab = open_farm(shopper(100))
  var elsewhere = shopper(100)
  elsewhere.pass_night()
  tab.store(:local, "farm", json.encode(elsewhere), is_heard: false)

  tab.click("Buy 2 timid sheep")
  expect figures(tab) == ["2", "7", "115"]
  expect tab.is_visible("Another tab has played on, so that wasn’t done.")
}

test "a tab that has fallen behind refuses a round-up, and its stage stays put" {
  var newer = tobias_passed_over()
  newer.make(:sell([47]))
  tab = open_farm(tobias_passed_over())
  go_to(tab, "Pasture")
  tab.store(:local, "farm", json.encode(newer), is_heard: false)
  tab.click("Round up the lane")
  expect signs(tab) == ["47", "0/8", "0/20", "0/38"] and tab.name_of(stage()) == "The pasture"
  expect tab.is_disabled("Undo")
}

type Elsewhere = deal | night | new_game

test "no control changes a game that the tab isn't showing, and the tab catches up" {
  set_time_limit(240s)
  control = each(
    "Buy A bold leader",
    css(".train"),
    css(".sell"),
    css(".lower button"),
    css(".fetch button"),
    css(".dismiss button"),
    "Round up the lane",
    "Lights out",
  )
  var newer = busy_farm()
  match each(Elsewhere.deal, Elsewhere.night, Elsewhere.new_game) {
    :deal => newer.make(:train([3]))
    :night => newer.pass_night()
    :new_game => newer = Farm(2)
  }

  tab = open_farm(busy_farm())
  tab.store(:local, "farm", json.encode(newer), is_heard: false)
  tab.click(control)
  expect saved_farm(tab) == newer
  expect figures(tab) == ["{newer.night}", "{newer.flock.size}", "{newer.coins}"]
  expect tab.is_visible("Another tab has played on, so that wasn’t done.")
}
