// Reads one sheep from the pixels of a canvas. The figures here are the tests' own, and aren't
// taken from picture/emblems.stet.
import test_tabs { BrowserTab, TestColor }

import ./canvas { color, in_pixels, stage }
import ./page { open_farm, wait_two_frames }
import ../picture/crowd { Figure }
import ../picture/pen { Point }
import ../rules/farm { Farm }

// Where a sheep's feet are on a canvas, and how long she is, in pixels.
pub data Sighting { canvas: Text, feet: Point, size: F64 }

pub fn on_stage(tab: BrowserTab, feet: Point, size: F64) -> Sighting {
  scale = in_pixels(tab, Point { x: 1.0, y: 1.0 }).x
  Sighting { canvas: stage(), feet: in_pixels(tab, feet), size: size * scale }
}

// `x` and `y` are in hundredths of her length, from her feet.
pub fn Sighting.color(self, tab: BrowserTab, x: F64, y: F64) -> TestColor {
  tab.color_at(@canvas, @feet.x + x * @size / 100.0, @feet.y + y * @size / 100.0)
}

const palette = [
  ("white", 0xfbf6ea), ("black", 0x26222f), ("red", 0xe5484d), ("blue", 0x3e8bff),
  ("gold", 0xf5b81f), ("green", 0x2fb36b), ("charm", 0xc59bff), ("crown", 0xffcf4d),
  ("willing", 0x1f7a55), ("balking", 0xa83a52), ("closest", 0xb85c00), ("resting", 0x5c6285),
  ("bubble", 0xffd678), ("bubble's edge", 0x3a2500),
]

// The name of the paint at a point. A stamp is resampled, which shifts its colors a little.
pub fn Sighting.paint(self, tab: BrowserTab, x: F64, y: F64) -> Text {
  found = @color(tab, x, y)
  for (name, rgb) in palette {
    gaps = [found.r - rgb / 0x10000, found.g - rgb / 0x100 % 0x100, found.b - rgb % 0x100]
    if gaps.all(gap => gap.abs() <= 8) { return name }
  }

  "unknown"
}

pub fn Sighting.looks(self, tab: BrowserTab) -> Text {
  ribbon = @paint(tab, 21.5, -34.0)
  worn_as = if @paint(tab, 23.5, -19.0) == ribbon { "scarf" } else { "bow" }
  charm = if @paint(tab, 45.0, -84.0) == "charm" { ", charm" } else { "" }
  crown = if @paint(tab, 24.0, -72.0) == "crown" { ", crown" } else { "" }
  "{@paint(tab, -6.0, -65.0)}, {ribbon} {worn_as}{charm}{crown}"
}

// The sheep stand still, and are drawn with enough pixels to make out a small one's marks.
pub fn open_closely(farm: Farm) -> BrowserTab {
  tab = open_farm(farm)
  tab.set_reduced_motion(true)
  tab.resize(1280, 800, pixel_ratio: 2.5)
  wait_two_frames()
  tab
}

// Whether a sheep who stands in front of this one may hide her tag.
fn is_tag_hidden(figure: Figure, crowd: [Figure]) -> Bool {
  (x, y) = (figure.at.x - 0.1 * figure.size, figure.at.y - 0.44 * figure.size)
  crowd.any(
    other => other.sheep.id != figure.sheep.id
      and other.at.y >= figure.at.y
      and (other.at.x - x).abs() < 0.56 * other.size
      and other.at.y - y < 0.8 * other.size
  )
}

// The ids of the sheep whose tags should be in plain view, and aren't.
pub fn missing(tab: BrowserTab, crowd: [Figure]) -> List<Int> {
  wait_two_frames()
  in_view = crowd.filter(it => not is_tag_hidden(it, crowd))
  expect in_view.size > crowd.size / 2
  in_view
    .filter(it => on_stage(tab, it.at, it.size).paint(tab, -10.0, -44.0) != it.mood.name)
    .map(it => it.sheep.id)
}
