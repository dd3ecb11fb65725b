import test_tabs { BrowserTab, becomes_true, css, open_blank_tab, wait }

import ../helpers/canvas { black_fleece, click_sheep, color, in_pixels, over_crumb, over_okafor, over_pasture, over_tobias, stage, start_dragging_leader, white_fleece }
import ../helpers/flocks { black, ladder, loyal, plain }
import ../helpers/page { open_farm, open_save, signs, swap_farm, wait_two_frames }
import ../helpers/screens { Screen }
import ../picture/crowd { Grid, beyond_fence, lined_up }
import ../picture/pen { Point }
import ../rules/farm { Farm, farm_with, with_news }

with test_tabs

test "each sheep's tag shows whether she'll go, and the closest stands out" {
  tab = open_farm(Farm(1))
  wait_two_frames()
  tags = lined_up(Farm(1).tonight().bedrooms[0].run)
    .map(it => color(tab, it.at.x - 0.22 * it.size, it.at.y - 0.42 * it.size))
  (green, amber, red) = ("#1f7a55", "#b85c00", "#a83a52")
  expect tags == [green, green, green, amber, red, red, red, red]
}

// With eight columns, each is 37 wide and a step is 14 high. An empty one is -1.
fn bar_heights(tab: BrowserTab) -> List<Int> {
  wait_two_frames()
  var heights = List<Int>()
  for column in 0..8 {
    chalked =
      List.filled_by(8, step => color(tab, 62.0 + 37.0 * F64(column), 329.0 - 14.0 * F64(step)))
    heights.push(chalked.count(it => it is "#7fe0b0" | "#ff9db0" | "#ffd678") - 1)
  }

  heights
}

test "the chalkboard has a bar for each sheep, as tall as her number" {
  tab = open_farm(Farm(1))
  expect bar_heights(tab) == [0, 1, 2, 4, 4, 5, 6, 7]
  expect color(tab, 173.0, 329.0) == "#ffd678"

  swap_farm(tab, farm_with([ladder(5)], [4]))
  expect bar_heights(tab) == [0, 1, 3, 4, 6, -1, -1, -1]
}

// Whether there's chalk just above this column's stair, on a board of eight.
fn is_above_stairs(tab: BrowserTab, column: Int) -> Bool {
  color(tab, 62.0 + 37.0 * F64(column), 318.5 - 14.0 * F64(column)) is "#7fe0b0" | "#ff9db0"
    | "#ffd678"
}

test "the chalkboard shows a gap at the very last sheep" {
  tab = open_farm(farm_with([ladder(7) + [plain(30)]], [1]))
  wait_two_frames()
  expect is_above_stairs(tab, 7)
}

test "a bar is above its stair just when she must see more sheep than stand before her" {
  set_time_limit(120s)
  gap = each(0, 1, 30)
  tab = open_farm(Farm(1))
  for gap_at in 0..8 {
    needs = List.filled_by(8, column => if column < gap_at { column } else { gap_at + gap })
    swap_farm(tab, farm_with([needs.map(it => plain(it))], [1]))
    for column, need in needs { expect is_above_stairs(tab, column) == (need > column) }
  }
}

test "by morning, only the wakeful have their windows lit" {
  tab = open_farm(farm_with([ladder(8), ladder(3)], [1, 1]))
  wait_two_frames()
  expect [color(tab, 188.0, 102.0), color(tab, 329.0, 103.0)] == ["#ffd678", "#ffd678"]
  tab.click("Lights out")
  tab.click("Skip to morning")
  wait_two_frames()
  expect [color(tab, 188.0, 102.0), color(tab, 329.0, 103.0)] == ["#161736", "#ffd678"]
}

test "a sheep that's dropped on a client's house or the pasture goes there" {
  farm = farm_with([ladder(8), []], [1, 1])
  tab = open_farm(farm)
  start_dragging_leader(tab, farm, over_tobias)
  tab.pointer_up()
  expect signs(tab) == ["0", "0/8", "1/20"]

  tab.click("Undo")
  start_dragging_leader(tab, farm, over_pasture)
  tab.pointer_up()
  expect signs(tab) == ["1", "0/8", "0/20"]
}

test "a sheep that's dropped anywhere else stays where she was" {
  farm = farm_with([ladder(8), []], [1, 1])
  tab = open_farm(farm)
  (below_house, above_house) =
    (Point { ..over_tobias, y: 300.0 }, Point { ..over_tobias, y: -20.0 })
  for spot in [below_house, above_house, over_crumb, over_okafor] {
    start_dragging_leader(tab, farm, spot)
    tab.pointer_up()
    expect signs(tab) == ["0", "8/8", "0/16"] and tab.is_disabled("Undo")
  }

  expect tab.is_visible("That house hasn’t signed on yet.")
}

test "a drag that's overtaken by lights out can't move a sheep in the night" {
  farm = farm_with([ladder(8), []], [1, 1])
  tab = open_farm(farm)
  start_dragging_leader(tab, farm, over_tobias)
  tab.press_in("Lights out", "enter")
  tab.pointer_up()
  tab.click("Skip to morning")
  tab.click("Start the next day")
  expect signs(tab) == ["0", "8/8", "0/16"]
}

test "a finger can drag a sheep, and a drag that's interrupted moves nobody" {
  farm = farm_with([ladder(8), []], [1, 1])
  tab = open_farm(farm)
  leader = in_pixels(tab, lined_up(farm.tonight().bedrooms[0].run)[0].middle())
  house = in_pixels(tab, over_tobias)
  tab.finger_down(stage(), leader.x, leader.y)
  tab.finger_move(stage(), house.x, house.y)
  wait_two_frames()
  expect color(tab, 340.0, 78.0) == white_fleece
  tab.cancel_touch()
  wait_two_frames()
  expect color(tab, 340.0, 78.0) != white_fleece and signs(tab) == ["0", "8/8", "0/16"]

  tab.finger_down(stage(), leader.x, leader.y)
  tab.finger_move(stage(), house.x, house.y)
  tab.finger_up()
  expect signs(tab) == ["0", "0/8", "1/20"]
}

// Looks for each rail halfway between the front post and the middle one.
fn rails_drawn(tab: BrowserTab) -> Int {
  wait_two_frames()
  [1.0, 2.0, 3.0, 4.0, 5.0].count(
    rail => color(tab, 538.0, 549.5 - 0.95 * (20.0 + 15.0 * rail)) == "#e0b57e"
  )
}

test "the fence is drawn with the rails that it has left" {
  tab = open_farm(farm_with([], [4]))
  expect rails_drawn(tab) == 4
  tab.click(css(".lower button"))
  expect rails_drawn(tab) == 3
}

test "the sheep that jumped end up beyond the fence, and the rest stay behind" {
  tab = open_farm(Farm(1))
  tab.click("Lights out")
  tab.click("Skip to morning")
  wait_two_frames()
  beds = Grid(beyond_fence, 3)
  for turn in 0..3 {
    expect color(tab, beds.place(turn).x, beds.place(turn).y - 0.65 * beds.size) == white_fleece
  }

  stayed = lined_up(Farm(1).tonight().bedrooms[0].run)
    .map(it => color(tab, it.at.x - 0.06 * it.size, it.at.y - 0.63 * it.size) == white_fleece)
  expect stayed == [false, false, false, true, true, true, true, true]
}

// Lets the night play until the first house's sign shows this, and the canvas has caught up.
fn play_until(tab: BrowserTab, sign: Str) {
  expect becomes_true(10s, () => signs(tab)[1] == sign)
  wait(100ms)
}

test "the wariest sheep is still in her place halfway through the run, and is the last to land" {
  set_time_limit(120s)
  farm = farm_with([[black(7)] + ladder(7)], [1])
  wariest = lined_up(farm.tonight().bedrooms[0].run)[7]
  (x, y) = (wariest.at.x - 0.06 * wariest.size, wariest.at.y - 0.63 * wariest.size)
  tab = open_farm(farm)
  tab.set_frame_rate(10)
  tab.click("Lights out")
  play_until(tab, "4/8")
  expect color(tab, x, y) == black_fleece

  play_until(tab, "8/8")
  expect color(tab, x, y) != black_fleece

  wait(2s)
  beds = Grid(beyond_fence, 8)
  for turn in 0..8 {
    coat = color(tab, beds.place(turn).x, beds.place(turn).y - 0.65 * beds.size)
    expect coat == if turn == 7 { black_fleece } else { white_fleece }
  }
}

// Which points of the thought bubble's large number are inked.
fn thought(tab: BrowserTab) -> List<Bool> {
  List.filled_by(
    100,
    at => color(tab, 666.0 + 3.5 * F64(at % 20), 223.0 + 7.0 * F64(at / 20)) == "#2c2655",
  )
}

// Fonts vary, so a count is known by matching a goal, which the bubble shows by day.
test "the count in the client's thought bubble is the number of jumps so far" {
  set_time_limit(240s)
  farm = farm_with([ladder(10)], [1])
  tab = open_farm(farm)
  tab.set_frame_rate(20)
  var numerals = List<(Int, List<Bool>)>()
  days = [(6, with_news(farm, :cocoa(:baker))), (8, farm), (10, with_news(farm, :espresso(:baker)))]
  for (goal, day) in days {
    swap_farm(tab, day)
    numerals.push((goal, thought(tab)))
  }

  tab.click("Lights out")
  for count in 3..=10 {
    play_until(tab, "{count}/10")
    shown = thought(tab)
    for (goal, numeral) in numerals { expect (shown == numeral) == (count == goal) }
  }
}

// The sheep in the first bedroom who have the tip of a speech bubble over their heads.
fn speakers(tab: BrowserTab, farm: Farm) -> List<Int> {
  wait_two_frames()
  lined_up(farm.tonight().bedrooms[0].run)
    .filter(it => color(tab, it.at.x + 0.1 * it.size, it.at.y - 0.7 * it.size - 1.0) == "#ffd678")
    .map(it => it.sheep.id)
}

test "only the closest sheep speaks, whoever is picked, and at night not until the run has stalled" {
  set_time_limit(120s)

  // She's neither the boldest who balks, nor the first or the last to be bought or drawn.
  farm = farm_with([[plain(0), plain(1), loyal(2), plain(5), plain(3), plain(4), plain(6)]], [1])
  tab = open_farm(farm)
  expect speakers(tab, farm) == [4]
  click_sheep(tab, farm, 6)
  expect speakers(tab, farm) == [4]

  tab.click("Lights out")
  expect speakers(tab, farm).is_empty()
  tab.click("Skip to morning")
  expect speakers(tab, farm) == [4]
}

test "a sheep who isn't needed makes no excuse" {
  farm = farm_with([ladder(8) + [plain(50)]], [1])
  expect speakers(open_farm(farm), farm).is_empty()
}

fn has_open_eyes(tab: BrowserTab) -> Bool {
  wait_two_frames()
  at = in_pixels(tab, Point { x: 884.0, y: 335.0 })
  tab.color_at(stage(), at.x, at.y).b > 165
}

test "the client's eyes close only if the count is reached" {
  sheep = each(7, 8)
  tab = open_farm(farm_with([ladder(sheep)], [1]))
  expect has_open_eyes(tab)
  tab.click("Lights out")
  tab.click("Skip to morning")
  expect has_open_eyes(tab) == (sheep < 8)
}

// The skirting board is a thin line near the bottom of the wall, so any stretch moves it.
fn is_drawn_to_scale(tab: BrowserTab) -> Bool {
  wait_two_frames()
  color(tab, 560.0, 386.0) == "#cdbfb0"
}

test "a stage that's just 300 pixels wide shows the whole picture" {
  tab = open_blank_tab()
  tab.resize(322, 600)
  tab.visit("/")
  expect tab.bounding_box(stage()).width == 300.0
  expect is_drawn_to_scale(tab)
}

test "the picture is drawn to scale on each screen that the page opens on" {
  set_time_limit(240s)
  (width, pixel_ratio) =
    each((320, 2.0), (322, 1.0), (360, 3.0), (400, 1.0), (979, 1.0), (980, 1.0))
  tab = open_save(none, Screen { width, height: 700, pixel_ratio })
  expect is_drawn_to_scale(tab)
}
