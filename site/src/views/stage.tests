import test_tabs { BrowserTab, css, wait }

import ../picture/crowd { Grid, beyond_fence, lined_up }
import ../picture/pen { Point }
import ../player { in_pixels, open_farm, point_at_sheep, signs, stage }
import ../rules/farm { Farm, farm_with }
import ../rules/helpers { ladder }

with test_tabs

const fleece = "#fbf6ea"

fn color(tab: BrowserTab, x: F64, y: F64) -> Text {
  at = in_pixels(tab, Point { x, y })
  found = tab.color_at(stage(), at.x, at.y)
  "#{found.r.hex(2)}{found.g.hex(2)}{found.b.hex(2)}"
}

test "each sheep's tag shows whether she'll go, and the closest stands out" {
  tab = open_farm(Farm(1))
  wait(400ms)
  tags = lined_up(Farm(1).tonight().bedrooms[0].run)
    .map(it => color(tab, it.at.x - 0.22 * it.size, it.at.y - 0.42 * it.size))
  (green, amber, red) = ("#1f7a55", "#b85c00", "#a83a52")
  expect tags == [green, green, green, amber, red, red, red, red]
}

test "the chalkboard has a bar for each sheep, as tall as her number" {
  tab = open_farm(Farm(1))
  wait(400ms)

  // With eight sheep, a column is 37 wide and a step is 14 high.
  var heights = List<Int>()
  for column in 0..8 {
    chalked =
      List.filled_by(8, step => color(tab, 62.0 + 37.0 * F64(column), 329.0 - 14.0 * F64(step)))
    heights.push(chalked.count(it => it is "#7fe0b0" | "#ff9db0" | "#ffd678") - 1)
  }

  expect heights == [0, 1, 2, 4, 4, 5, 6, 7]
  expect color(tab, 173.0, 329.0) == "#ffd678"
}

test "by morning, only the wakeful have their windows lit" {
  tab = open_farm(farm_with([ladder(8), ladder(3)], [1, 1]))
  wait(400ms)
  expect [color(tab, 188.0, 102.0), color(tab, 329.0, 103.0)] == ["#ffd678", "#ffd678"]
  tab.click("Lights out")
  tab.click("Skip to morning")
  wait(400ms)
  expect [color(tab, 188.0, 102.0), color(tab, 329.0, 103.0)] == ["#161736", "#ffd678"]
}

fn start_dragging_leader(tab: BrowserTab, farm: Farm, x: F64, y: F64) {
  point_at_sheep(tab, farm, 0)
  tab.pointer_down()
  to = in_pixels(tab, Point { x, y })
  tab.point_at(stage(), to.x, to.y)
}

test "a sheep that's dropped on a client's house or the pasture goes there" {
  farm = farm_with([ladder(8), []], [1, 1])
  tab = open_farm(farm)
  start_dragging_leader(tab, farm, 340.0, 90.0)
  tab.pointer_up()
  expect signs(tab) == ["0", "0/8", "1/20"]

  tab.click("Undo")
  start_dragging_leader(tab, farm, 60.0, 90.0)
  tab.pointer_up()
  expect signs(tab) == ["1", "0/8", "0/20"]
}

test "a sheep that's dropped anywhere else stays where she was" {
  farm = farm_with([ladder(8), []], [1, 1])
  tab = open_farm(farm)
  for (x, y) in [(340.0, 300.0), (340.0, -20.0), (200.0, 90.0), (480.0, 90.0)] {
    start_dragging_leader(tab, farm, x, y)
    tab.pointer_up()
    expect signs(tab) == ["0", "8/8", "0/16"] and tab.is_disabled("Undo")
  }

  expect tab.is_visible("That house hasn’t signed on yet.")
}

test "a drag that's overtaken by lights out can't move a sheep in the night" {
  farm = farm_with([ladder(8), []], [1, 1])
  tab = open_farm(farm)
  start_dragging_leader(tab, farm, 340.0, 90.0)
  tab.press_in("Lights out", "enter")
  tab.pointer_up()
  tab.click("Skip to morning")
  tab.click("Start the next day")
  expect signs(tab) == ["0", "8/8", "0/16"]
}

test "a finger can drag a sheep, and a drag that's interrupted moves nobody" {
  farm = farm_with([ladder(8), []], [1, 1])
  tab = open_farm(farm)
  leader = in_pixels(tab, lined_up(farm.tonight().bedrooms[0].run)[0].middle())
  house = in_pixels(tab, Point { x: 340.0, y: 90.0 })
  tab.finger_down(stage(), leader.x, leader.y)
  tab.finger_move(stage(), house.x, house.y)
  wait(400ms)
  expect color(tab, 340.0, 78.0) == fleece
  tab.cancel_touch()
  wait(400ms)
  expect color(tab, 340.0, 78.0) != fleece and signs(tab) == ["0", "8/8", "0/16"]

  tab.finger_down(stage(), leader.x, leader.y)
  tab.finger_move(stage(), house.x, house.y)
  tab.finger_up()
  expect signs(tab) == ["0", "0/8", "1/20"]
}

// Looks for each rail halfway between the front post and the middle one.
fn rails_drawn(tab: BrowserTab) -> Int {
  wait(400ms)
  [1.0, 2.0, 3.0, 4.0, 5.0].count(
    rail => color(tab, 538.0, 549.5 - 0.95 * (20.0 + 15.0 * rail)) == "#e0b57e"
  )
}

test "the fence is drawn with the rails that it has left" {
  tab = open_farm(farm_with([], [4]))
  expect rails_drawn(tab) == 4
  tab.click(css(".lower button"))
  expect rails_drawn(tab) == 3
}

test "the sheep that jumped end up beyond the fence, and the rest stay behind" {
  tab = open_farm(Farm(1))
  tab.click("Lights out")
  tab.click("Skip to morning")
  wait(400ms)
  beds = Grid(beyond_fence, 3)
  for turn in 0..3 {
    expect color(tab, beds.place(turn).x, beds.place(turn).y - 0.65 * beds.size) == fleece
  }

  stayed = lined_up(Farm(1).tonight().bedrooms[0].run)
    .map(it => color(tab, it.at.x - 0.06 * it.size, it.at.y - 0.63 * it.size) == fleece)
  expect stayed == [false, false, false, true, true, true, true, true]
}
