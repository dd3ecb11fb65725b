// Reads sheep back from the pixels of the page, as a player would see them.
import test_tabs { BrowserTab, css }

import ./crowd { Grid, beyond_fence, lined_up, put_to_grass }
import ./pen { Point }
import ../helpers/canvas { click_sheep, color }
import ../helpers/farms { countess_alone }
import ../helpers/flocks { ids, ladder, plain }
import ../helpers/page { go_to, open_farm, swap_farm, wait_two_frames }
import ../helpers/sighting { Sighting, missing, on_stage, open_closely }
import ../rules/farm { Farm, farm_with, stocked, with_news }
import ../rules/market { Lot }

with test_tabs

fn in_portrait(tab: BrowserTab, panel: Str) -> Sighting {
  canvas = css("{panel} .portrait")
  scale = tab.bounding_box(canvas).width / 128.0
  Sighting { canvas, feet: Point { x: 64.0 * scale, y: 110.0 * scale }, size: 112.0 * scale }
}

test "each sheep's tag shows whether she'll go, and the closest stands out" {
  tab = open_farm(Farm(1))
  wait_two_frames()
  tags = lined_up(Farm(1).tonight().bedrooms[0].run)
    .map(it => color(tab, it.at.x - 0.22 * it.size, it.at.y - 0.42 * it.size))
  (green, amber, red) = ("#1f7a55", "#b85c00", "#a83a52")
  expect tags == [green, green, green, amber, red, red, red, red]
}

// These all jump at the lowest fence, and are listed from the boldest, as they line up.
const sampler: List<(Nature, Text)> = [
  (Nature { wariness: 0, ribbon: :blue }, "white, blue bow, crown"),
  (Nature { wariness: 0, ribbon: :green, is_black: true }, "black, green bow, crown"),
  (Nature { wariness: 1, ribbon: :blue, quirk: :loyal }, "white, blue scarf"),
  (Nature { wariness: 1, ribbon: :blue, quirk: :superstitious }, "white, blue bow, charm"),
  (Nature { wariness: 1, ribbon: :green, quirk: :loyal, is_black: true }, "black, green scarf"),
  (Nature { wariness: 1, ribbon: :gold }, "white, gold bow"),
  (Nature { wariness: 2, ribbon: :red }, "white, red bow"),
  (Nature { wariness: 2, ribbon: :red, is_black: true }, "black, red bow"),
]

test "a sheep's coat, ribbon, scarf, charm and crown are her own, on the stage and on her card" {
  set_time_limit(120s)
  farm = farm_with([sampler.map(it => it.0)], [1])
  tab = open_closely(farm)
  figures = lined_up(farm.tonight().bedrooms[0].run)
  expect figures.map(it => on_stage(tab, it.at, it.size).looks(tab)) == sampler.map(it => it.1)

  for id, (_, looks) in sampler {
    click_sheep(tab, farm, id)
    expect in_portrait(tab, ".sheep-card").looks(tab) == looks
  }
}

// A crowd overlaps, so this looks at the few who have left it.
test "small sheep, who are stamped, keep their own coats, marks and tags" {
  set_time_limit(120s)
  farm = farm_with([sampler.map(it => it.0) + List.filled(240, plain(900))], [1])
  run = farm.tonight().bedrooms[0].run
  size = lined_up(run)[0].size
  expect size < 36.0 and run.tally.count == 8

  tab = open_closely(farm)
  tab.click("Lights out")
  tab.click("Skip to morning")
  wait_two_frames()
  for turn, id in ids(run.tally.jumpers) {
    landed = on_stage(tab, Grid(beyond_fence, 8).place(turn), size)
    expect landed.looks(tab) == sampler[id].1 and landed.paint(tab, -10.0, -44.0) == "willing"
  }
}

test "in a stalled crowd, the closest sheep's tag differs from her twin's" {
  farm = farm_with([[plain(0)] + List.filled(240, plain(5))], [1])
  tab = open_closely(farm)
  crowd = lined_up(farm.tonight().bedrooms[0].run)
  tags = [1, 2].map(at => on_stage(tab, crowd[at].at, crowd[at].size).paint(tab, -10.0, -44.0))
  expect crowd[1].size < 36.0 and tags == ["closest", "balking"]
}

test "the Countess's bedroom shows her 400 sheep, down to the front row" {
  set_time_limit(240s)
  farm = countess_alone()
  tab = open_closely(farm)
  go_to(tab, "The Countess")
  expect missing(tab, lined_up(farm.tonight().bedrooms[5].run)).is_empty()
}

test "the pasture shows the largest flock" {
  set_time_limit(240s)
  var farm = farm_with([ladder(999)], [1])
  farm.make(:move(ids(farm.flock), none))
  tab = open_closely(farm)
  go_to(tab, "Pasture")
  expect missing(tab, put_to_grass(farm.flock)).is_empty()
}

// Which points of her tag are inked. Fonts vary, so a number is known by matching another.
fn lettering(tab: BrowserTab, seen: Sighting) -> List<Bool> {
  List.filled_by(66, at => {
    seen.color(tab, -26.0 + 3.0 * F64(at % 11), -49.0 + 3.0 * F64(at / 11)).b > 200
  })
}

// The number on an only sheep's flank, on the stage, on her card and at the market.
fn flanks(tab: BrowserTab, farm: Farm) -> List<List<Bool>> {
  swap_farm(tab, stocked(farm, [Lot.of(:timid, [farm.flock[0].nature])]))
  figure = lined_up(farm.tonight().bedrooms[0].run)[0]
  sightings = [
    on_stage(tab, figure.at, figure.size),
    in_portrait(tab, ".sheep-card"),
    in_portrait(tab, ".market"),
  ]

  sightings.map(it => lettering(tab, it))
}

test "the number on a sheep's flank allows for the fence and the weather" {
  set_time_limit(120s)
  tab = open_closely(Farm(1))
  shown = flanks(tab, with_news(farm_with([[plain(20)]], [3]), :thunder))
  expect shown == flanks(tab, farm_with([[plain(30)]], [1]))
  for wrong in [20, 28, 31] {
    for at, other in flanks(tab, farm_with([[plain(wrong)]], [1])) { expect shown[at] != other }
  }
}
