import test_tabs { css, open_tab }

import ./player { figures, go_to, open_farm, signs, verdict }
import ./rules/farm { farm_with }
import ./rules/helpers { ladder }

with test_tabs

test "the first flock stalls, and the page says who is closest to going" {
  tab = open_tab("/")
  expect figures(tab) == ["1", "8", "45"]
  expect verdict(tab)
    == ["Stalls at 3 of 8", "Mabel is closest to going. She must see 4 jump, and sees only 3."]
}

test "the street has a forecast for each client, and leads to each bedroom" {
  var farm = farm_with([ladder(8), ladder(12), ladder(40)], [1, 1, 3])
  farm.make(:move([19], none))
  tab = open_farm(farm)
  expect signs(tab) == ["1", "8/8", "11/16", "3/38"]
  expect tab.texts(css(".stranger b")) == ["needs 60", "needs 120", "needs 300"]

  go_to(tab, "Nurse Okafor")
  expect verdict(tab)
    == ["Stalls at 3 of 38", "Winnie is closest to going. She must see 4 jump, and sees only 3."]
  expect tab.texts(css(".terms")) == [
    "Nurse Okafor pays 60 coins for a run of 38, which is 8 more because Young Tobias is pacing next door. With 3 rails, sheep are 40% warier.",
  ]

  go_to(tab, "Pasture")
  expect verdict(tab) == ["1 sheep in the pasture"]
}
