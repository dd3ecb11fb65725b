import test_tabs { BrowserTab }

import ../helpers/canvas { color, stage }
import ../helpers/page { open_save, wait_two_frames }
import ../helpers/screens { Screen }

with test_tabs

// The skirting board is a thin line near the bottom of the wall, so any stretch moves it.
fn is_drawn_to_scale(tab: BrowserTab) -> Bool {
  wait_two_frames()
  color(tab, 560.0, 386.0) == "#cdbfb0"
}

test "a stage that's just 300 pixels wide shows the whole picture" {
  tab = open_save(none, Screen { width: 322, height: 600 })
  expect tab.bounding_box(stage()).width == 300.0
  expect is_drawn_to_scale(tab)
}

test "the picture is drawn to scale on each screen that the page opens on" {
  set_time_limit(240s)
  (width, pixel_ratio) =
    each((320, 2.0), (322, 1.0), (360, 3.0), (400, 1.0), (979, 1.0), (980, 1.0))
  tab = open_save(none, Screen { width, height: 700, pixel_ratio })
  expect is_drawn_to_scale(tab)
}
