import test_tabs { css }

import ../helpers/canvas { stage }
import ../helpers/flocks { ladder }
import ../helpers/page { go_to, open_farm, signs, verdict }
import ../rules/farm { farm_with }

with test_tabs

test "the street has a forecast for each client, and leads to each bedroom" {
  var farm = farm_with([ladder(8), ladder(12), ladder(40)], [1, 1, 3])
  farm.make(:move([19], none))
  tab = open_farm(farm)
  expect signs(tab) == ["1", "8/8", "11/16", "3/38"]
  expect tab.texts(css(".stranger b")) == ["needs 60", "needs 120", "needs 300"]

  go_to(tab, "Nurse Okafor")
  expect verdict(tab)
    == ["Stalls at 3 of 38", "Winnie is closest to going. She must see 4 jump, and sees only 3."]
  expect tab.texts(css(".terms")) == [
    "Nurse Okafor pays 60 coins for a run of 38, which is 8 more because Young Tobias is pacing next door. With 3 rails, sheep are 40% warier.",
  ]

  go_to(tab, "Pasture")
  expect verdict(tab) == ["1 sheep in the pasture"]
}

test "each house leads to its own bedroom, from any other place" {
  set_time_limit(120s)
  tab = open_farm(farm_with([1, 2, 3, 4, 5, 6].map(size => ladder(size)), [1, 1, 1, 1, 1, 1]))
  goals = [8, 20, 38, 75, 150, 375]
  for at in [5, 0, 3, 1, 4, 2] {
    client = House.all[at].client
    go_to(tab, client)
    expect tab.name_of(stage()) == "{client}’s bedroom"
    expect verdict(tab)[0] == "Runs out of sheep at {at + 1} of {goals[at]}"
    expect tab.count(css(".book tbody tr")) == at + 1
    if at % 2 == 0 {
      go_to(tab, "Pasture")
      expect tab.name_of(stage()) == "The pasture" and verdict(tab) == ["0 sheep in the pasture"]
    }
  }
}
