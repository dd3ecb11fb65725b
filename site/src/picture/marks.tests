// Reads the speech bubble and the ring back from the pixels of the page.
import test_tabs { BrowserTab }

import ./crowd { lined_up }
import ../helpers/canvas { click_at, click_sheep, color }
import ../helpers/farms { countess_stalled }
import ../helpers/flocks { black, ladder, loyal, plain, superstitious }
import ../helpers/page { go_to, open_farm, verdict, wait_two_frames }
import ../helpers/sighting { Sighting, missing, on_stage, open_closely }
import ../rules/farm { Farm, farm_with }

with test_tabs

// The sheep in the first bedroom who have the tip of a speech bubble over their heads.
fn speakers(tab: BrowserTab, farm: Farm) -> List<Int> {
  wait_two_frames()
  lined_up(farm.tonight().bedrooms[0].run)
    .filter(it => color(tab, it.at.x + 0.1 * it.size, it.at.y - 0.7 * it.size - 1.0) == "#ffd678")
    .map(it => it.sheep.id)
}

test "only the closest sheep speaks, whoever is picked, and at night not until the run has stalled" {
  set_time_limit(120s)

  // She's neither the boldest who balks, nor the first or the last to be bought or drawn.
  farm = farm_with([[plain(0), plain(1), loyal(2), plain(5), plain(3), plain(4), plain(6)]], [1])
  tab = open_farm(farm)
  expect speakers(tab, farm) == [4]
  click_sheep(tab, farm, 6)
  expect speakers(tab, farm) == [4]

  tab.click("Lights out")
  expect speakers(tab, farm).is_empty()
  tab.click("Skip to morning")
  expect speakers(tab, farm) == [4]
}

test "a sheep who isn't needed makes no excuse" {
  farm = farm_with([ladder(8) + [plain(50)]], [1])
  expect speakers(open_farm(farm), farm).is_empty()
}

// Points all over a sheep's tag and charm, where the speech bubble's paint has been found.
fn overpainted(tab: BrowserTab, figure: Figure) -> List<(F64, F64)> {
  var points: List<(F64, F64)> = if figure.size < 36.0 {
    [(-10.0, -44.0), (-17.0, -44.0), (-3.0, -44.0), (-10.0, -51.0), (-10.0, -37.0)]
  } else {
    [(-11.0, -42.0), (-23.0, -42.0), (1.0, -42.0), (-11.0, -54.0), (-11.0, -30.0)]
  }

  if figure.sheep.nature.quirk == :superstitious {
    points.extend([(31.0, -84.0), (45.0, -84.0), (38.0, -91.0), (38.0, -78.0)])
  }

  seen = on_stage(tab, figure.at, figure.size)
  points.filter(((x, y)) => seen.paint(tab, x, y) is "bubble" | "bubble's edge")
}

// The ring is the bubble's color, so this moves it to a sheep who's out of the way.
fn move_ring(tab: BrowserTab, figure: Figure) {
  click_at(tab, figure.middle())
  wait_two_frames()
}

test "the bubble covers neither the charm of the sheep who speaks, nor any number" {
  set_time_limit(120s)
  others = if each(true, false) { ladder(8)[2..].list() } else { List.filled(13, superstitious(1)) }
  farm = farm_with([[black(0), superstitious(1)] + others], [1])
  tab = open_closely(farm)
  expect verdict(tab)[0] == "Stalls at 1 of 8"

  crowd = lined_up(farm.tonight().bedrooms[0].run)
  move_ring(tab, crowd[crowd.size - 1])
  body = Bubble(crowd[1], "Not after a black one!", crowd).body
  expect color(tab, body.middle.x - body.reach - 6.0, body.middle.y) == "#ffd678"
  expect on_stage(tab, crowd[1].at, crowd[1].size).looks(tab) == "white, red bow, charm"
  for figure in crowd.filter(it => it.at.x > 200.0) { expect overpainted(tab, figure).is_empty() }
}

test "in a stalled crowd of 400, the bubble hides no sheep's tag" {
  set_time_limit(240s)
  farm = countess_stalled()
  tab = open_closely(farm)
  go_to(tab, "The Countess")
  crowd = lined_up(farm.tonight().bedrooms[5].run)
  move_ring(tab, crowd[0])
  expect missing(tab, crowd.filter(it => it.at.x < 420.0)).is_empty()
  for figure in crowd.filter(it => (it.at.x - crowd[200].at.x).abs() < 50.0) {
    expect overpainted(tab, figure).is_empty()
  }
}

// Whether each of her charm's four leaves is its own color, at its middle and all round that.
fn has_whole_charm(tab: BrowserTab, seen: Sighting) -> Bool {
  leaves = [(31.0, -84.0), (45.0, -84.0), (38.0, -91.0), (38.0, -78.0)]
  around = [(0.0, 0.0), (-3.0, 0.0), (3.0, 0.0), (0.0, -3.0), (0.0, 3.0)]
  leaves.all(((x, y)) => around.all(((dx, dy)) => seen.paint(tab, x + dx, y + dy) == "charm"))
}

test "the ring goes round the sheep on the card, and leaves her charm whole" {
  set_time_limit(120s)
  farm = farm_with([[superstitious(0)] + List.filled(each(0, 29, 69, 239), plain(1))], [1])
  tab = open_closely(farm)
  figure = lined_up(farm.tonight().bedrooms[0].run)[0]
  move_ring(tab, figure)
  seen = on_stage(tab, figure.at, figure.size)
  expect has_whole_charm(tab, seen)

  // It's there behind her, before her, over her and under her.
  for (x, y) in [(-62.0, -40.0), (62.0, -40.0), (0.0, -91.0), (0.0, 11.0)] {
    expect seen.paint(tab, x, y) == "bubble"
  }
}
