// Starting a new game.
import json
import test_tabs { css, in_row, open_tab, role, wait }

import ./helpers/flocks { ladder }
import ./helpers/page { figures, go_to, open_farm, signs, start_new_game }
import ./rules/farm { farm_with }

with test_tabs

test "a new game is asked about first, and leaves nothing of the old one" {
  tab = open_farm(farm_with([ladder(8), ladder(5)], [1, 1]))
  go_to(tab, "Young Tobias")
  tab.click("Buy A bold leader")
  tab.click("How to play")
  tab.click("New game")
  tab.click("Cancel")
  expect figures(tab) == ["1", "14", "60"]

  tab.click("New game")
  tab.click("Start over")
  expect figures(tab) == ["1", "8", "45"] and signs(tab) == ["0", "3/8"]
  expect tab.is_disabled("Undo") and tab.count(role(:dialog)) == 0
}

test "Play again asks first, and says what would be lost, even if it's another tab's game" {
  set_time_limit(120s)
  tab = open_farm(farm_with(House.all.map(house => ladder(house.goal)), [1, 1, 1, 1, 1, 1]))
  tab.click("Lights out")
  tab.click("Skip to morning")
  later_game = json.encode(farm_with([ladder(12), ladder(20)], [1, 1], coins: 321))
  tab.store(:local, "farm", later_game)

  tab.click("Play again")
  expect tab.stored(:local, "farm") == later_game
  expect tab.is_visible("You’ll lose your 32 sheep and 321 coins.")
  tab.click("Cancel")
  expect tab.stored(:local, "farm") == later_game and tab.is_visible("The whole lane slept!")

  tab.click("Play again")
  tab.click("Start over")
  expect figures(tab) == ["1", "8", "45"] and tab.is_visible("Market")
}

test "a new game looks as it would in a fresh tab, whichever tab starts it" {
  set_time_limit(120s)
  tab = open_farm(farm_with([ladder(8), ladder(5)], [1, 1]))
  (client, leader) = each(("Mrs Crumb", "Agnes"), ("Young Tobias", "Hazel"))
  go_to(tab, client)
  tab.type(css(".book input[type=search]"), "red")
  wait(1s)
  tab.click(in_row(leader, role(:checkbox)))

  starter = if each(true, false) { tab } else { open_tab("/") }
  start_new_game(starter)
  wait(1s)
  afterward = (tab.screen(), tab.value(css(".book input[type=search]")))
  tab.reload()
  expect afterward == (tab.screen(), "")
}
