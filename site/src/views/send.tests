import test_tabs { BrowserTab, css, role }

import ../helpers/canvas {
  click_sheep, over_crumb, over_pasture, over_tobias, start_dragging_leader,
}
import ../helpers/farms { three_sleepers }
import ../helpers/flocks { ladder }
import ../helpers/page { go_to, offer, open_farm, signs, tick }
import ../rules/farm { Farm, at_grass, farm_with }

with test_tabs

// Opens a panel's menu, and reads its entries.
fn entries(tab: BrowserTab, panel: Str) -> List<Text> {
  tab.click(css("{panel} .send"))
  tab.texts(role(:menuitem))
}

fn warns_of_move(tab: BrowserTab) -> Bool { tab.has_text(css("body"), "Moving") }

test "a move that wakes nobody brings no warning, and the dog offers to put it right" {
  tab = open_farm(Farm(1))
  click_sheep(tab, Farm(1), 0)
  expect entries(tab, ".sheep-card") == ["The pasture Count 3 → 0"]
  tab.click(role(:menuitem, "The pasture"))
  expect signs(tab) == ["1", "0/8"] and not warns_of_move(tab)
  expect offer(tab) == "Mrs Crumb’s count 0 → 3"
}

test "each entry forecasts its own bedroom, and a drag that wakes the street is warned of" {
  set_time_limit(120s)
  tab = open_farm(three_sleepers())
  click_sheep(tab, three_sleepers(), 0)
  expect entries(tab, ".sheep-card") == [
    "The pasture Count 8 → 0, wakes 3 clients",
    "Young Tobias Count 16 → 17, wakes 3 clients",
    "Nurse Okafor Count 30 → 31, wakes 3 clients",
  ]
  expect tab.count(css("[role=menuitem] .effect.worse")) == 3
  tab.press("escape")

  start_dragging_leader(tab, three_sleepers(), over_tobias)
  tab.pointer_up()
  expect tab.is_visible("Moving Agnes leaves 3 clients awake.") and warns_of_move(tab)
  expect signs(tab) == ["0", "0/8", "17/20", "30/38"]

  go_to(tab, "Mrs Crumb")
  expect tab.texts(css(".market .effect"))[0] == "Count 0 → 8, asleep, settles 2 others"
  go_to(tab, "Young Tobias")
  tick(tab, "Agnes")
  expect entries(tab, ".book") == [
    "The pasture Count 17 → 16",
    "Mrs Crumb Count 0 → 8, asleep, settles 2 others",
    "Nurse Okafor Count 30 → 31",
  ]
  tab.click(role(:menuitem, "Mrs Crumb"))
  expect signs(tab) == ["0", "8/8", "16/16", "30/30"]
}

test "a drag to the pasture is warned of too, and a drop on her own house isn't" {
  tab = open_farm(three_sleepers())
  start_dragging_leader(tab, three_sleepers(), over_crumb)
  tab.pointer_up()
  expect not warns_of_move(tab)

  start_dragging_leader(tab, three_sleepers(), over_pasture)
  tab.pointer_up()
  expect tab.is_visible("Moving Agnes leaves 3 clients awake.")
}

test "several sheep who are sent by the menu are warned of together" {
  tab = open_farm(farm_with([ladder(8), ladder(20)], [1, 1]))
  for name in ["Dolly", "Edith", "Fern", "Gertie"] { tick(tab, name) }
  expect entries(tab, ".book")
    == ["The pasture Count 8 → 4, wakes 1 client", "Young Tobias Count 16 → 20, wakes 1 client"]
  tab.click(role(:menuitem, "Young Tobias"))
  expect tab.is_visible("Moving 4 sheep leaves 1 client awake.")
  expect signs(tab) == ["0", "4/8", "20/20"]
}

test "from the pasture, each house's entry has its forecast" {
  tab = open_farm(at_grass(ladder(8), [1, 2]))
  go_to(tab, "Pasture")
  tab.click("Select all rows shown")
  expect entries(tab, ".book") == ["Mrs Crumb Count 0 → 8, asleep", "Young Tobias Count 0 → 5"]
}

test "a sheep that's sent next door works there instead" {
  farm = farm_with([ladder(8), []], [1, 2])
  tab = open_farm(farm)
  click_sheep(tab, farm, 0)
  tab.click(css(".sheep-card .send"))
  expect tab.texts(role(:menuitem))
    == ["The pasture Count 8 → 0, wakes 1 client", "Young Tobias Count 0 → 1, wakes 1 client"]
  tab.click(role(:menuitem, "Young Tobias"))
  expect signs(tab) == ["0", "0/8", "1/20"]
}

test "a sheep that's sent to the pasture works nowhere" {
  farm = farm_with([ladder(8), []], [1, 2])
  tab = open_farm(farm)
  click_sheep(tab, farm, 5)
  tab.click(css(".sheep-card .send"))
  tab.click(role(:menuitem, "The pasture"))
  expect signs(tab) == ["1", "5/8", "0/20"]
}
