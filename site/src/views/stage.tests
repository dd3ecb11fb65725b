import test_tabs { BrowserTab }

import ../helpers/canvas { click_sheep, color, stage }
import ../helpers/flocks { ladder, loyal, plain }
import ../helpers/page { open_farm, open_save, wait_two_frames }
import ../helpers/screens { Screen }
import ../picture/crowd { lined_up }
import ../rules/farm { Farm, farm_with }

with test_tabs

// The sheep in the first bedroom who have the tip of a speech bubble over their heads.
fn speakers(tab: BrowserTab, farm: Farm) -> List<Int> {
  wait_two_frames()
  lined_up(farm.tonight().bedrooms[0].run)
    .filter(it => color(tab, it.at.x + 0.1 * it.size, it.at.y - 0.7 * it.size - 1.0) == "#ffd678")
    .map(it => it.sheep.id)
}

test "only the closest sheep speaks, whoever is picked, and at night not until the run has stalled" {
  set_time_limit(120s)

  // She's neither the boldest who balks, nor the first or the last to be bought or drawn.
  farm = farm_with([[plain(0), plain(1), loyal(2), plain(5), plain(3), plain(4), plain(6)]], [1])
  tab = open_farm(farm)
  expect speakers(tab, farm) == [4]
  click_sheep(tab, farm, 6)
  expect speakers(tab, farm) == [4]

  tab.click("Lights out")
  expect speakers(tab, farm).is_empty()
  tab.click("Skip to morning")
  expect speakers(tab, farm) == [4]
}

test "a sheep who isn't needed makes no excuse" {
  farm = farm_with([ladder(8) + [plain(50)]], [1])
  expect speakers(open_farm(farm), farm).is_empty()
}

// The skirting board is a thin line near the bottom of the wall, so any stretch moves it.
fn is_drawn_to_scale(tab: BrowserTab) -> Bool {
  wait_two_frames()
  color(tab, 560.0, 386.0) == "#cdbfb0"
}

test "a stage that's just 300 pixels wide shows the whole picture" {
  tab = open_save(none, Screen { width: 322, height: 600 })
  expect tab.bounding_box(stage()).width == 300.0
  expect is_drawn_to_scale(tab)
}

test "the picture is drawn to scale on each screen that the page opens on" {
  set_time_limit(240s)
  (width, pixel_ratio) =
    each((320, 2.0), (322, 1.0), (360, 3.0), (400, 1.0), (979, 1.0), (980, 1.0))
  tab = open_save(none, Screen { width, height: 700, pixel_ratio })
  expect is_drawn_to_scale(tab)
}
