import test_tabs { BrowserTab, wait }

import ../picture/crowd { lined_up }
import ../picture/pen { Point }
import ../player { in_pixels, open_farm, stage }
import ../rules/farm { Farm, farm_with }
import ../rules/helpers { ladder }

with test_tabs

fn color(tab: BrowserTab, x: F64, y: F64) -> Text {
  at = in_pixels(tab, Point { x, y })
  found = tab.color_at(stage(), at.x, at.y)
  "#{found.r.hex(2)}{found.g.hex(2)}{found.b.hex(2)}"
}

test "each sheep's tag shows whether she'll go, and the closest stands out" {
  tab = open_farm(Farm(1))
  wait(400ms)
  tags = lined_up(Farm(1).tonight().bedrooms[0].run)
    .map(it => color(tab, it.at.x - 0.22 * it.size, it.at.y - 0.42 * it.size))
  (green, amber, red) = ("#1f7a55", "#b85c00", "#a83a52")
  expect tags == [green, green, green, amber, red, red, red, red]
}

test "the chalkboard has a bar for each sheep, as tall as her number" {
  tab = open_farm(Farm(1))
  wait(400ms)

  // With eight sheep, a column is 37 wide and a step is 14 high.
  var heights = List<Int>()
  for column in 0..8 {
    chalked =
      List.filled_by(8, step => color(tab, 62.0 + 37.0 * F64(column), 329.0 - 14.0 * F64(step)))
    heights.push(chalked.count(it => it is "#7fe0b0" | "#ff9db0" | "#ffd678") - 1)
  }

  expect heights == [0, 1, 2, 4, 4, 5, 6, 7]
  expect color(tab, 173.0, 329.0) == "#ffd678"
}

test "by morning, only the wakeful have their windows lit" {
  tab = open_farm(farm_with([ladder(8), ladder(3)], [1, 1]))
  wait(400ms)
  expect [color(tab, 188.0, 102.0), color(tab, 329.0, 103.0)] == ["#ffd678", "#ffd678"]
  tab.click("Lights out")
  tab.click("Skip to morning")
  wait(400ms)
  expect [color(tab, 188.0, 102.0), color(tab, 329.0, 103.0)] == ["#161736", "#ffd678"]
}
