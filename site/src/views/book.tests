import test_tabs { BrowserTab, css, in_row, role }

import ../helpers/canvas { click_sheep }
import ../helpers/flocks { ladder, loyal, plain }
import ../helpers/page { figures, go_to, open_farm, signs, start_new_game, tick }
import ../rules/farm { Farm, farm_with, on_night }
import ../rules/sheep { Nature }

with test_tabs

test "the book lists the bedroom's sheep, with their conditions at its fence" {
  loyal_and_black = Nature { ..loyal(10), is_black: true }
  tab = open_farm(farm_with([[loyal_and_black, plain(0), plain(5)], ladder(2)], [3, 1]))
  expect tab.texts(css(".book tbody tr")) == [
    "Bramble 0 jumps plain white red 20",
    "Clover 7 closest to going plain white red 5",
    "Agnes 14 balks loyal black blue 4",
  ]

  go_to(tab, "Pasture")
  expect tab.is_visible("There are no sheep here.")
}

test "ticked sheep are trained, and then sold, together" {
  tab = open_farm(Farm(1))
  expect tab.is_disabled(css(".sell-all")) and tab.is_disabled(css(".train-all"))
  tick(tab, "Mabel")
  tick(tab, "Gertie")
  expect tab.texts(css(".train-all, .sell-all")) == ["Train each for 11", "Sell for +9"]
  expect tab.texts(css(".dealings .effect")) == ["Count 3 → 8, asleep", "Count stays at 3"]
  tab.click(css(".train-all"))
  expect figures(tab) == ["1", "8", "34"] and signs(tab)[1] == "8/8"

  tab.click(css(".sell-all"))
  expect figures(tab) == ["1", "6", "44"] and tab.is_disabled(css(".sell-all"))
}

test "a tick doesn't follow a sheep to another bedroom" {
  tab = open_farm(farm_with([ladder(8), []], [1, 1]))
  tick(tab, "Agnes")
  tab.click(css(".book .send"))
  tab.click(role(:menuitem, "Young Tobias"))
  expect signs(tab) == ["0", "0/8", "1/20"] and tab.is_disabled(css(".sell-all"))

  go_to(tab, "Young Tobias")
  expect tab.is_disabled(css(".sell-all"))
}

test "a tick doesn't carry over to the sheep with the same id in a new game" {
  tab = open_farm(Farm(1))
  tick(tab, "Agnes")
  start_new_game(tab)
  expect tab.texts(css(".dealings b")) == ["Tick sheep to deal in them together"]
}

fn tick_by_keyboard(tab: BrowserTab, name: Str) {
  tab.press_in(in_row(name, role(:checkbox)), "space")
}

test "the keyboard can find out how far short a sheep is, and what a lesson would bring her to" {
  tab = open_farm(Farm(1))
  tick_by_keyboard(tab, "Gertie")
  expect tab.texts(css(".prospect, .train")) == ["She’s 4 short tonight.", "Train to 5 for 7"]
}

test "the keyboard brings up the same card as a click, for every sheep in a bedroom" {
  set_time_limit(120s)
  farm = farm_with([ladder(each(3, 9)) + [loyal(2), plain(20)]], [1])
  tab = open_farm(farm)
  untouched = tab.texts(css(".sheep-card"))
  var by_keyboard = List<List<Text>>()
  for member in farm.flock {
    tick_by_keyboard(tab, names.name(member))
    by_keyboard.push(tab.texts(css(".sheep-card")))
    tick_by_keyboard(tab, names.name(member))
    expect tab.texts(css(".sheep-card")) == untouched
  }

  tab.reload()
  for at, member in farm.flock {
    click_sheep(tab, farm, member.id)
    expect by_keyboard[at] == tab.texts(css(".sheep-card"))
  }
}

test "Train each needs something to learn, and the coins for every lesson" {
  coins = each(7, 8)
  tab = open_farm(on_night(farm_with([[plain(0), plain(0), plain(3)]], [1], coins), 2))
  tick(tab, "Agnes")
  tick(tab, "Bramble")
  expect tab.texts(css(".dealings b, .train-all, .sell-all, .dealings .effect"))
    == ["2 ticked", "Train each for 0", "Sell for +40", "Count 2 → 0"]
  expect tab.is_disabled(css(".train-all"))

  tick(tab, "Clover")
  expect tab.texts(css(".train-all, .train-all + .effect")) == ["Train each for 8", "Count 2 → 3"]
  expect tab.is_disabled(css(".train-all")) == (coins == 7)
  if coins == 8 {
    tab.click(css(".train-all"))
    expect signs(tab)[1] == "3/8" and figures(tab)[2] == "0"
  }
}
