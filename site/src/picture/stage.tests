// Reads the fence, the jumpers and the client back from the pixels of the page.
import test_tabs { BrowserTab, becomes_true, css, wait }

import ./crowd { Grid, beyond_fence, lined_up }
import ./pen { Point }
import ../helpers/canvas { black_fleece, color, in_pixels, stage, white_fleece }
import ../helpers/flocks { black, ladder }
import ../helpers/page { open_farm, signs, swap_farm, wait_two_frames }
import ../rules/farm { Farm, farm_with, with_news }

with test_tabs

// Looks for each rail halfway between the front post and the middle one.
fn rails_drawn(tab: BrowserTab) -> Int {
  wait_two_frames()
  [1.0, 2.0, 3.0, 4.0, 5.0].count(
    rail => color(tab, 538.0, 549.5 - 0.95 * (20.0 + 15.0 * rail)) == "#e0b57e"
  )
}

test "the fence is drawn with the rails that it has left" {
  tab = open_farm(farm_with([], [4]))
  expect rails_drawn(tab) == 4
  tab.click(css(".lower button"))
  expect rails_drawn(tab) == 3
}

test "the sheep that jumped end up beyond the fence, and the rest stay behind" {
  tab = open_farm(Farm(1))
  tab.click("Lights out")
  tab.click("Skip to morning")
  wait_two_frames()
  beds = Grid(beyond_fence, 3)
  for turn in 0..3 {
    expect color(tab, beds.place(turn).x, beds.place(turn).y - 0.65 * beds.size) == white_fleece
  }

  stayed = lined_up(Farm(1).tonight().bedrooms[0].run)
    .map(it => color(tab, it.at.x - 0.06 * it.size, it.at.y - 0.63 * it.size) == white_fleece)
  expect stayed == [false, false, false, true, true, true, true, true]
}

// Lets the night play until the first house's sign shows this, and the canvas has caught up.
fn play_until(tab: BrowserTab, sign: Str) {
  expect becomes_true(10s, () => signs(tab)[1] == sign)
  wait(100ms)
}

test "the wariest sheep is still in her place halfway through the run, and is the last to land" {
  set_time_limit(120s)
  farm = farm_with([[black(7)] + ladder(7)], [1])
  wariest = lined_up(farm.tonight().bedrooms[0].run)[7]
  (x, y) = (wariest.at.x - 0.06 * wariest.size, wariest.at.y - 0.63 * wariest.size)
  tab = open_farm(farm)
  tab.set_frame_rate(10)
  tab.click("Lights out")
  play_until(tab, "4/8")
  expect color(tab, x, y) == black_fleece

  play_until(tab, "8/8")
  expect color(tab, x, y) != black_fleece

  wait(2s)
  beds = Grid(beyond_fence, 8)
  for turn in 0..8 {
    coat = color(tab, beds.place(turn).x, beds.place(turn).y - 0.65 * beds.size)
    expect coat == if turn == 7 { black_fleece } else { white_fleece }
  }
}

// Which points of the thought bubble's large number are inked.
fn thought(tab: BrowserTab) -> List<Bool> {
  List.filled_by(
    100,
    at => color(tab, 666.0 + 3.5 * F64(at % 20), 223.0 + 7.0 * F64(at / 20)) == "#2c2655",
  )
}

// Fonts vary, so a count is known by matching a goal, which the bubble shows by day.
test "the count in the client's thought bubble is the number of jumps so far" {
  set_time_limit(240s)
  farm = farm_with([ladder(10)], [1])
  tab = open_farm(farm)
  tab.set_frame_rate(20)
  var numerals = List<(Int, List<Bool>)>()
  days = [(6, with_news(farm, :cocoa(:baker))), (8, farm), (10, with_news(farm, :espresso(:baker)))]
  for (goal, day) in days {
    swap_farm(tab, day)
    numerals.push((goal, thought(tab)))
  }

  tab.click("Lights out")
  for count in 3..=10 {
    play_until(tab, "{count}/10")
    shown = thought(tab)
    for (goal, numeral) in numerals { expect (shown == numeral) == (count == goal) }
  }
}

fn has_open_eyes(tab: BrowserTab) -> Bool {
  wait_two_frames()
  at = in_pixels(tab, Point { x: 884.0, y: 335.0 })
  tab.color_at(stage(), at.x, at.y).b > 165
}

test "the client's eyes close only if the count is reached" {
  sheep = each(7, 8)
  tab = open_farm(farm_with([ladder(sheep)], [1]))
  expect has_open_eyes(tab)
  tab.click("Lights out")
  tab.click("Skip to morning")
  expect has_open_eyes(tab) == (sheep < 8)
}
