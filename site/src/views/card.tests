import test_tabs { css }

import ../helpers/canvas { click_at, click_sheep }
import ../helpers/farms { three_sleepers }
import ../helpers/flocks { plain }
import ../helpers/page { figures, go_to, open_farm, signs, verdict }
import ../picture/crowd { put_to_grass }
import ../rules/farm { Farm, farm_with, with_news }

with test_tabs

test "the card starts on the closest sheep, and her lesson releases the rest" {
  tab = open_farm(Farm(1))
  expect tab.texts(css(".sheep-card h2, .conditions, .prospect"))
    == ["Mabel white, green ribbon", "Must see 4 others jump.", "She’s 1 short tonight."]
  expect tab.texts(css(".train, .sell")) == ["Train to 3 for 4", "Sell for +5"]
  expect tab.texts(css(".sheep-card .effect")) == ["Count 3 → 8, asleep", "Count stays at 3"]

  tab.click(css(".train"))
  expect figures(tab) == ["1", "8", "41"] and verdict(tab)[0] == "Asleep after 8 sheep"
}

test "selling the wrong ewe leaves the whole street awake, as the card warns" {
  farm = three_sleepers()
  tab = open_farm(farm)
  click_sheep(tab, farm, 1)
  expect tab.texts(css(".prospect")) == ["She jumps as number 2 tonight."]
  expect tab.texts(css(".sheep-card .effect"))[1] == "Count 8 → 1, wakes 3 clients"

  tab.click(css(".sell"))
  expect signs(tab) == ["0", "1/8", "16/20", "30/38"] and figures(tab) == ["1", "53", "107"]
  expect tab.is_visible("Selling Bramble leaves 3 clients awake.")
  tab.click("Undo")
  expect signs(tab) == ["0", "8/8", "16/16", "30/30"]
}

test "a lesson needs the coins, and something to learn" {
  farm = farm_with([[plain(0), plain(4)]], [1], coins: 3)
  tab = open_farm(farm)
  expect tab.is_disabled(css(".train"))
  click_sheep(tab, farm, 0)
  expect tab.is_visible("She has nothing to learn.")
}

test "the card's numbers allow for the fence and the weather" {
  tab = open_farm(with_news(farm_with([[plain(20)]], [3]), :thunder))
  expect tab.texts(css(".conditions, .train")) == ["Must see 30 others jump.", "Train to 22 for 8"]
  expect tab.has_text(css(".terms"), "With 3 rails and this weather, sheep are 50% warier.")
}

test "under a full moon, a low fence asks less than usual" {
  tab = open_farm(with_news(farm_with([[plain(20)]], [1]), :full_moon))
  expect tab.texts(css(".conditions")) == ["Must see 18 others jump."]
  expect tab.has_text(css(".terms"), "With 1 rail and this weather, sheep are 10% bolder.")
}

test "in the pasture, a sheep's number is for the lowest fence, whatever the weather" {
  var farm = with_news(farm_with([[plain(20)]], [3]), :thunder)
  farm.make(:move([0], none))
  tab = open_farm(farm)
  go_to(tab, "Pasture")
  click_at(tab, put_to_grass(farm.flock)[0].middle())
  expect tab.texts(css(".conditions, .book tbody tr"))
    == ["Must see 20 others jump.", "Agnes 20 rests plain white red 3"]
}
