// A button that's pressed twice makes one deal.
import json
import test_tabs { css, wait }

import ./helpers/farms { shopper, tobias_passed_over }
import ./helpers/flocks { plain }
import ./helpers/page { figures, go_to, open_farm, open_save, signs, swap_farm }
import ./rules/farm { Farm, farm_with }

with test_tabs

test "a double click on Sell sells one sheep" {
  tab = open_farm(Farm(1))
  tab.double_click(css(".sell"))
  expect figures(tab) == ["1", "7", "50"]
}

test "a double click on Train doesn't pay for a lesson for the next sheep that's shown" {
  tab = open_farm(farm_with([[plain(0), plain(2), plain(30)]], [1]))
  expect tab.texts(css(".train")) == ["Train to 1 for 4"]
  tab.double_click(css(".train"))
  expect figures(tab) == ["1", "3", "96"]
}

test "a double click on Train is one deal, though the page moves up as word of a lost save goes" {
  tab = open_save("baa")
  tab.resize(each(320, 1280), 900)
  tab.double_click(css(".train"))
  expect figures(tab) == ["1", "8", "41"]
}

test "a double click doesn't buy the lot that slides under the pointer" {
  tab = open_farm(shopper(100))
  tab.double_click("Buy A bold leader")
  expect figures(tab) == ["1", "8", "60"]
}

test "a double click is one round-up, though another button comes under the pointer" {
  tab = open_farm(tobias_passed_over())
  tab.resize(each(320, 1280), 900)
  go_to(tab, "Pasture")
  tab.double_click("Round up the lane")
  expect signs(tab) == ["0", "8/8", "0/16", "38/38"] and figures(tab)[2] == "100"
}

test "however a button is pressed twice, it deals only in the sheep or the lot that it showed" {
  set_time_limit(240s)

  // After each of these, another sheep is the closest, or another lot is first in the market.
  control = each(css(".train"), css(".sell"), css(".market li:first-child button"))
  start = farm_with([[plain(0), plain(2), plain(30)]], [1], coins: 500)
  tab = open_farm(start)
  tab.click(control)
  after_one_press = tab.stored(:local, "farm")
  expect after_one_press != json.encode(start)

  swap_farm(tab, start)
  wait(1s)
  if each(true, false) {
    tab.double_click(control)
  } else {
    tab.press_in(control, "enter")
    tab.press("enter")
  }

  expect tab.stored(:local, "farm") == after_one_press
}
