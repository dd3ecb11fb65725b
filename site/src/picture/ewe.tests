// Reads sheep back from the pixels of the page, as a player would see them.
import test_tabs { BrowserTab, TestColor, css }

import ./bubble { Bubble }
import ./crowd { Grid, beyond_fence, lined_up, put_to_grass }
import ./pen { Point }
import ../helpers/canvas { click_at, click_sheep, color, in_pixels, stage }
import ../helpers/farms { countess_alone, countess_stalled }
import ../helpers/flocks { black, ids, ladder, plain, superstitious }
import ../helpers/page { go_to, open_farm, swap_farm, verdict, wait_two_frames }
import ../rules/farm { Farm, farm_with, stocked, with_news }
import ../rules/market { Lot }

with test_tabs

// Where a sheep's feet are on a canvas, and how long she is, in pixels.
data Sighting { canvas: Text, feet: Point, size: F64 }

fn on_stage(tab: BrowserTab, feet: Point, size: F64) -> Sighting {
  scale = in_pixels(tab, Point { x: 1.0, y: 1.0 }).x
  Sighting { canvas: stage(), feet: in_pixels(tab, feet), size: size * scale }
}

fn in_portrait(tab: BrowserTab, panel: Str) -> Sighting {
  canvas = css("{panel} .portrait")
  scale = tab.bounding_box(canvas).width / 128.0
  Sighting { canvas, feet: Point { x: 64.0 * scale, y: 110.0 * scale }, size: 112.0 * scale }
}

// `x` and `y` are in hundredths of her length, from her feet.
fn Sighting.color(self, tab: BrowserTab, x: F64, y: F64) -> TestColor {
  tab.color_at(@canvas, @feet.x + x * @size / 100.0, @feet.y + y * @size / 100.0)
}

const palette = [
  ("white", 0xfbf6ea), ("black", 0x26222f), ("red", 0xe5484d), ("blue", 0x3e8bff),
  ("gold", 0xf5b81f), ("green", 0x2fb36b), ("charm", 0xc59bff), ("crown", 0xffcf4d),
  ("willing", 0x1f7a55), ("balking", 0xa83a52), ("closest", 0xb85c00), ("resting", 0x5c6285),
  ("bubble", 0xffd678), ("bubble's edge", 0x3a2500),
]

// The name of the paint at a point. A stamp is resampled, which shifts its colors a little.
fn Sighting.paint(self, tab: BrowserTab, x: F64, y: F64) -> Text {
  found = @color(tab, x, y)
  for (name, rgb) in palette {
    gaps = [found.r - rgb / 0x10000, found.g - rgb / 0x100 % 0x100, found.b - rgb % 0x100]
    if gaps.all(gap => gap.abs() <= 8) { return name }
  }

  "unknown"
}

fn Sighting.looks(self, tab: BrowserTab) -> Text {
  ribbon = @paint(tab, 21.5, -34.0)
  worn_as = if @paint(tab, 23.5, -19.0) == ribbon { "scarf" } else { "bow" }
  charm = if @paint(tab, 45.0, -84.0) == "charm" { ", charm" } else { "" }
  crown = if @paint(tab, 24.0, -72.0) == "crown" { ", crown" } else { "" }
  "{@paint(tab, -6.0, -65.0)}, {ribbon} {worn_as}{charm}{crown}"
}

test "each sheep's tag shows whether she'll go, and the closest stands out" {
  tab = open_farm(Farm(1))
  wait_two_frames()
  tags = lined_up(Farm(1).tonight().bedrooms[0].run)
    .map(it => color(tab, it.at.x - 0.22 * it.size, it.at.y - 0.42 * it.size))
  (green, amber, red) = ("#1f7a55", "#b85c00", "#a83a52")
  expect tags == [green, green, green, amber, red, red, red, red]
}

// These all jump at the lowest fence, and are listed from the boldest, as they line up.
const sampler: List<(Nature, Text)> = [
  (Nature { wariness: 0, ribbon: :blue }, "white, blue bow, crown"),
  (Nature { wariness: 0, ribbon: :green, is_black: true }, "black, green bow, crown"),
  (Nature { wariness: 1, ribbon: :blue, quirk: :loyal }, "white, blue scarf"),
  (Nature { wariness: 1, ribbon: :blue, quirk: :superstitious }, "white, blue bow, charm"),
  (Nature { wariness: 1, ribbon: :green, quirk: :loyal, is_black: true }, "black, green scarf"),
  (Nature { wariness: 1, ribbon: :gold }, "white, gold bow"),
  (Nature { wariness: 2, ribbon: :red }, "white, red bow"),
  (Nature { wariness: 2, ribbon: :red, is_black: true }, "black, red bow"),
]

// The sheep stand still, and are drawn with enough pixels to make out a small one's marks.
fn open_closely(farm: Farm) -> BrowserTab {
  tab = open_farm(farm)
  tab.set_reduced_motion(true)
  tab.resize(1280, 800, pixel_ratio: 2.5)
  wait_two_frames()
  tab
}

test "a sheep's coat, ribbon, scarf, charm and crown are her own, on the stage and on her card" {
  set_time_limit(120s)
  farm = farm_with([sampler.map(it => it.0)], [1])
  tab = open_closely(farm)
  figures = lined_up(farm.tonight().bedrooms[0].run)
  expect figures.map(it => on_stage(tab, it.at, it.size).looks(tab)) == sampler.map(it => it.1)

  for id, (_, looks) in sampler {
    click_sheep(tab, farm, id)
    expect in_portrait(tab, ".sheep-card").looks(tab) == looks
  }
}

// A crowd overlaps, so this looks at the few who have left it.
test "small sheep, who are stamped, keep their own coats, marks and tags" {
  set_time_limit(120s)
  farm = farm_with([sampler.map(it => it.0) + List.filled(240, plain(900))], [1])
  run = farm.tonight().bedrooms[0].run
  size = lined_up(run)[0].size
  expect size < 36.0 and run.tally.count == 8

  tab = open_closely(farm)
  tab.click("Lights out")
  tab.click("Skip to morning")
  wait_two_frames()
  for turn, id in ids(run.tally.jumpers) {
    landed = on_stage(tab, Grid(beyond_fence, 8).place(turn), size)
    expect landed.looks(tab) == sampler[id].1 and landed.paint(tab, -10.0, -44.0) == "willing"
  }
}

test "in a stalled crowd, the closest sheep's tag differs from her twin's" {
  farm = farm_with([[plain(0)] + List.filled(240, plain(5))], [1])
  tab = open_closely(farm)
  crowd = lined_up(farm.tonight().bedrooms[0].run)
  tags = [1, 2].map(at => on_stage(tab, crowd[at].at, crowd[at].size).paint(tab, -10.0, -44.0))
  expect crowd[1].size < 36.0 and tags == ["closest", "balking"]
}

// Whether a sheep who stands in front of this one may hide her tag.
fn is_tag_hidden(figure: Figure, crowd: [Figure]) -> Bool {
  (x, y) = (figure.at.x - 0.1 * figure.size, figure.at.y - 0.44 * figure.size)
  crowd.any(
    other => other.sheep.id != figure.sheep.id
      and other.at.y >= figure.at.y
      and (other.at.x - x).abs() < 0.56 * other.size
      and other.at.y - y < 0.8 * other.size
  )
}

// The ids of the sheep whose tags should be in plain view, and aren't.
fn missing(tab: BrowserTab, crowd: [Figure]) -> List<Int> {
  wait_two_frames()
  in_view = crowd.filter(it => not is_tag_hidden(it, crowd))
  expect in_view.size > crowd.size / 2
  in_view
    .filter(it => on_stage(tab, it.at, it.size).paint(tab, -10.0, -44.0) != it.mood.name)
    .map(it => it.sheep.id)
}

test "the Countess's bedroom shows her 400 sheep, down to the front row" {
  set_time_limit(240s)
  farm = countess_alone()
  tab = open_closely(farm)
  go_to(tab, "The Countess")
  expect missing(tab, lined_up(farm.tonight().bedrooms[5].run)).is_empty()
}

test "the pasture shows the largest flock" {
  set_time_limit(240s)
  var farm = farm_with([ladder(999)], [1])
  farm.make(:move(ids(farm.flock), none))
  tab = open_closely(farm)
  go_to(tab, "Pasture")
  expect missing(tab, put_to_grass(farm.flock)).is_empty()
}

// Which points of her tag are inked. Fonts vary, so a number is known by matching another.
fn Sighting.lettering(self, tab: BrowserTab) -> List<Bool> {
  List.filled_by(66, at => {
    @color(tab, -26.0 + 3.0 * F64(at % 11), -49.0 + 3.0 * F64(at / 11)).b > 200
  })
}

// The number on an only sheep's flank, on the stage, on her card and at the market.
fn flanks(tab: BrowserTab, farm: Farm) -> List<List<Bool>> {
  swap_farm(tab, stocked(farm, [Lot.of(:timid, [farm.flock[0].nature])]))
  figure = lined_up(farm.tonight().bedrooms[0].run)[0]
  sightings = [
    on_stage(tab, figure.at, figure.size),
    in_portrait(tab, ".sheep-card"),
    in_portrait(tab, ".market"),
  ]

  sightings.map(it => it.lettering(tab))
}

test "the number on a sheep's flank allows for the fence and the weather" {
  set_time_limit(120s)
  tab = open_closely(Farm(1))
  shown = flanks(tab, with_news(farm_with([[plain(20)]], [3]), :thunder))
  expect shown == flanks(tab, farm_with([[plain(30)]], [1]))
  for wrong in [20, 28, 31] {
    for at, other in flanks(tab, farm_with([[plain(wrong)]], [1])) { expect shown[at] != other }
  }
}

// Points all over a sheep's tag and charm, where the speech bubble's paint has been found.
fn overpainted(tab: BrowserTab, figure: Figure) -> List<(F64, F64)> {
  var points: List<(F64, F64)> = if figure.size < 36.0 {
    [(-10.0, -44.0), (-17.0, -44.0), (-3.0, -44.0), (-10.0, -51.0), (-10.0, -37.0)]
  } else {
    [(-11.0, -42.0), (-23.0, -42.0), (1.0, -42.0), (-11.0, -54.0), (-11.0, -30.0)]
  }

  if figure.sheep.nature.quirk == :superstitious {
    points.extend([(31.0, -84.0), (45.0, -84.0), (38.0, -91.0), (38.0, -78.0)])
  }

  seen = on_stage(tab, figure.at, figure.size)
  points.filter(((x, y)) => seen.paint(tab, x, y) is "bubble" | "bubble's edge")
}

// The ring is the bubble's color, so this moves it to a sheep who's out of the way.
fn move_ring(tab: BrowserTab, figure: Figure) {
  click_at(tab, figure.middle())
  wait_two_frames()
}

test "the bubble covers neither the charm of the sheep who speaks, nor any number" {
  set_time_limit(120s)
  others = if each(true, false) { ladder(8)[2..].list() } else { List.filled(13, superstitious(1)) }
  farm = farm_with([[black(0), superstitious(1)] + others], [1])
  tab = open_closely(farm)
  expect verdict(tab)[0] == "Stalls at 1 of 8"

  crowd = lined_up(farm.tonight().bedrooms[0].run)
  move_ring(tab, crowd[crowd.size - 1])
  body = Bubble(crowd[1], "Not after a black one!", crowd).body
  expect color(tab, body.middle.x - body.reach - 6.0, body.middle.y) == "#ffd678"
  expect on_stage(tab, crowd[1].at, crowd[1].size).looks(tab) == "white, red bow, charm"
  for figure in crowd.filter(it => it.at.x > 200.0) { expect overpainted(tab, figure).is_empty() }
}

test "in a stalled crowd of 400, the bubble hides no sheep's tag" {
  set_time_limit(240s)
  farm = countess_stalled()
  tab = open_closely(farm)
  go_to(tab, "The Countess")
  crowd = lined_up(farm.tonight().bedrooms[5].run)
  move_ring(tab, crowd[0])
  expect missing(tab, crowd.filter(it => it.at.x < 420.0)).is_empty()
  for figure in crowd.filter(it => (it.at.x - crowd[200].at.x).abs() < 50.0) {
    expect overpainted(tab, figure).is_empty()
  }
}

// Whether each of her charm's four leaves is its own color, at its middle and all round that.
fn Sighting.has_whole_charm(self, tab: BrowserTab) -> Bool {
  leaves = [(31.0, -84.0), (45.0, -84.0), (38.0, -91.0), (38.0, -78.0)]
  around = [(0.0, 0.0), (-3.0, 0.0), (3.0, 0.0), (0.0, -3.0), (0.0, 3.0)]
  leaves.all(((x, y)) => around.all(((dx, dy)) => @paint(tab, x + dx, y + dy) == "charm"))
}

test "the ring goes round the sheep on the card, and leaves her charm whole" {
  set_time_limit(120s)
  farm = farm_with([[superstitious(0)] + List.filled(each(0, 29, 69, 239), plain(1))], [1])
  tab = open_closely(farm)
  figure = lined_up(farm.tonight().bedrooms[0].run)[0]
  move_ring(tab, figure)
  seen = on_stage(tab, figure.at, figure.size)
  expect seen.has_whole_charm(tab)

  // It's there behind her, before her, over her and under her.
  for (x, y) in [(-62.0, -40.0), (62.0, -40.0), (0.0, -91.0), (0.0, 11.0)] {
    expect seen.paint(tab, x, y) == "bubble"
  }
}
