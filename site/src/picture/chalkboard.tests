// Reads the chalkboard's caption, marker and bars back from the pixels of the page.
import test_tabs { BrowserTab }

import ../helpers/canvas { color }
import ../helpers/farms { countess_stalled }
import ../helpers/flocks { black, ladder, loyal, plain, superstitious }
import ../helpers/page { go_to, open_farm, swap_farm, verdict, wait_two_frames }
import ../rules/farm { Farm, farm_with }
import ../rules/sheep { Nature }

with test_tabs

const slate = "#1f2f30"

// Which points along the caption are chalked. Fonts vary, so a caption is known by matching
// another.
fn caption_for(tab: BrowserTab, natures: List<Nature>) -> List<Bool> {
  swap_farm(tab, farm_with([natures], [1]))
  List.filled_by(60, at => color(tab, 72.0 + 4.0 * F64(at), 351.0) != slate)
}

test "the caption is the same for stalls with the same cause, and differs for any other" {
  set_time_limit(120s)
  pairs: List<(List<Nature>, List<Nature>)> = [
    ([black(0), superstitious(1)] + ladder(8)[2..].list(), [black(0), black(0), superstitious(1)]),
    ([plain(0), loyal(1)] + ladder(8)[2..].list(), ladder(3) + [loyal(1)]),
    (ladder(5), []),
    (ladder(3) + [plain(4)], [black(0), superstitious(2)]),
    (ladder(8), ladder(9) + [loyal(1)]),
  ]

  tab = open_farm(Farm(1))
  var seen = List<List<Bool>>()
  for (one, other) in pairs {
    shown = caption_for(tab, one)
    expect shown.has(true) and shown == caption_for(tab, other) and not seen.has(shown)
    seen.push(shown)
  }
}

// Where there's an arrow under the bars, to the nearest four units.
fn arrows(tab: BrowserTab) -> List<Int> {
  wait_two_frames()
  List.filled_by(75, at => 44 + 4 * at).filter(x => color(tab, F64(x), 339.5) == "#ffffff")
}

test "among 400 bars, the closest sheep's is plainly marked" {
  set_time_limit(120s)
  tab = open_farm(countess_stalled())
  go_to(tab, "The Countess")
  expect verdict(tab)[0] == "Stalls at 200 of 375" and verdict(tab)[1].starts_with("Barbara IV is")

  // Hers is the middle bar, and half as tall as the board.
  expect arrows(tab) == [192]
  expect [191.4, 193.4].all(x => color(tab, x, 310.0) == "#ffd678")
  expect color(tab, 192.4, 268.0) == "#ffffff"
}

test "a bar as tall as the board is marked too, and none is where no sheep is closest" {
  set_time_limit(120s)
  tab = open_farm(farm_with([ladder(3) + [plain(900)]], [1]))
  expect arrows(tab) == [172]
  for size in [5, 9] {
    swap_farm(tab, farm_with([ladder(size)], [1]))
    expect arrows(tab).is_empty()
  }
}

// With eight columns, each is 37 wide and a step is 14 high. An empty one is -1.
fn bar_heights(tab: BrowserTab) -> List<Int> {
  wait_two_frames()
  var heights = List<Int>()
  for column in 0..8 {
    chalked =
      List.filled_by(8, step => color(tab, 62.0 + 37.0 * F64(column), 329.0 - 14.0 * F64(step)))
    heights.push(chalked.count(it => it is "#7fe0b0" | "#ff9db0" | "#ffd678") - 1)
  }

  heights
}

test "the chalkboard has a bar for each sheep, as tall as her number" {
  tab = open_farm(Farm(1))
  expect bar_heights(tab) == [0, 1, 2, 4, 4, 5, 6, 7]
  expect color(tab, 173.0, 329.0) == "#ffd678"

  swap_farm(tab, farm_with([ladder(5)], [4]))
  expect bar_heights(tab) == [0, 1, 3, 4, 6, -1, -1, -1]
}

// Whether there's chalk just above this column's stair, on a board of eight.
fn is_above_stairs(tab: BrowserTab, column: Int) -> Bool {
  color(tab, 62.0 + 37.0 * F64(column), 318.5 - 14.0 * F64(column)) is "#7fe0b0" | "#ff9db0"
    | "#ffd678"
}

test "the chalkboard shows a gap at the very last sheep" {
  tab = open_farm(farm_with([ladder(7) + [plain(30)]], [1]))
  wait_two_frames()
  expect is_above_stairs(tab, 7)
}

test "a bar is above its stair just when she must see more sheep than stand before her" {
  set_time_limit(120s)
  gap = each(0, 1, 30)
  tab = open_farm(Farm(1))
  for gap_at in 0..8 {
    needs = List.filled_by(8, column => if column < gap_at { column } else { gap_at + gap })
    swap_farm(tab, farm_with([needs.map(it => plain(it))], [1]))
    for column, need in needs { expect is_above_stairs(tab, column) == (need > column) }
  }
}
