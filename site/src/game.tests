import json
import test_tabs { css, in_row, open_tab, role, wait }

import ./helpers/farms { busy_farm }
import ./helpers/flocks { ladder, plain }
import ./helpers/page { figures, go_to, open_farm, saved_farm, start_new_game, swap_farm }
import ./rules/farm { Farm, farm_with }

with test_tabs

type Elsewhere = deal | night | new_game

test "no control changes a game that the tab isn't showing, and the tab catches up" {
  set_time_limit(240s)
  control = each(
    "Buy A bold leader",
    css(".train"),
    css(".sell"),
    css(".lower button"),
    css(".fetch button"),
    css(".dismiss button"),
    "Round up the lane",
    "Lights out",
  )
  var newer = busy_farm()
  match each(Elsewhere.deal, Elsewhere.night, Elsewhere.new_game) {
    :deal => newer.make(:train([3]))
    :night => newer.pass_night()
    :new_game => newer = Farm(2)
  }

  tab = open_farm(busy_farm())
  tab.store(:local, "farm", json.encode(newer), is_heard: false)
  tab.click(control)
  expect saved_farm(tab) == newer
  expect figures(tab) == ["{newer.night}", "{newer.flock.size}", "{newer.coins}"]
  expect tab.is_visible("Another tab has played on, so that wasn’t done.")
}

test "however a button is pressed twice, it deals only in the sheep or the lot that it showed" {
  set_time_limit(240s)

  // After each of these, another sheep is the closest, or another lot is first in the market.
  control = each(css(".train"), css(".sell"), css(".market li:first-child button"))
  start = farm_with([[plain(0), plain(2), plain(30)]], [1], coins: 500)
  tab = open_farm(start)
  tab.click(control)
  after_one_press = tab.stored(:local, "farm")
  expect after_one_press != json.encode(start)

  swap_farm(tab, start)
  wait(1s)
  if each(true, false) {
    tab.double_click(control)
  } else {
    tab.press_in(control, "enter")
    tab.press("enter")
  }

  expect tab.stored(:local, "farm") == after_one_press
}

test "a new game looks as it would in a fresh tab, whichever tab starts it" {
  set_time_limit(120s)
  tab = open_farm(farm_with([ladder(8), ladder(5)], [1, 1]))
  (client, leader) = each(("Mrs Crumb", "Agnes"), ("Young Tobias", "Hazel"))
  go_to(tab, client)
  tab.type(css(".book input[type=search]"), "red")
  wait(1s)
  tab.click(in_row(leader, role(:checkbox)))

  starter = if each(true, false) { tab } else { open_tab("/") }
  start_new_game(starter)
  wait(1s)
  afterward = (tab.screen(), tab.value(css(".book input[type=search]")))
  tab.reload()
  expect afterward == (tab.screen(), "")
}
