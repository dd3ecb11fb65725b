// Fingers on the picture.
import test_tabs { BrowserTab, css }

import json
import ../picture/crowd { lined_up }
import ../picture/pen { Point }
import ../player { in_pixels, open_on, phone, signs }
import ../rules/farm { Farm, farm_with, on_night }
import ../rules/helpers { plain }
import ../rules/street { House }

with test_tabs

const pasture = Point { x: 60.0, y: 90.0 }
const tobias = Point { x: 340.0, y: 90.0 }
const wall = Point { x: 580.0, y: 340.0 }

// Where a sheep of the first bedroom stands by day.
fn place_of(farm: Farm, id: Int) -> Point {
  figure = lined_up(farm.tonight().bedrooms[0].run).first_where(it => it.sheep.id == id)
    else panic("she isn't there")
  figure.middle()
}

fn touch(tab: BrowserTab, point: Point, finger: Int = 1) {
  at = in_pixels(tab, point)
  tab.finger_down(css(".stage"), at.x, at.y, finger)
}

fn slide(tab: BrowserTab, point: Point, finger: Int = 1) {
  at = in_pixels(tab, point)
  tab.finger_move(css(".stage"), at.x, at.y, finger)
}

fn saved_farm(tab: BrowserTab) -> Farm { json.decode<Farm>(tab.stored(:local, "farm") else "") }

fn after_move(take farm: Farm, id: Int, to: House?) -> Farm {
  farm.make(:move([id], to))
  farm
}

// Mrs Crumb's sheep stall at three, and Young Tobias has none. The leader's id is 0.
fn two_clients() -> Farm {
  on_night(farm_with([[0, 1, 2, 4, 4, 5, 6, 7].map(it => plain(it)), []], [1, 1]), 2)
}

test "a second finger doesn't change which sheep is dragged, or where she goes" {
  set_time_limit(240s)
  farm = two_clients()
  tab = open_on(each(phone(1024, 768), phone(390, 844)), farm)
  for resting_place in [place_of(farm, 0), wall, pasture] {
    for lifting_order in [[1, 2], [2, 1]] {
      touch(tab, place_of(farm, 7))
      slide(tab, tobias)
      touch(tab, resting_place, finger: 2)
      for finger in lifting_order { tab.finger_up(finger) }
      expect saved_farm(tab) == after_move(farm, 7, House.student)
      expect signs(tab) == ["0", "3/8", "0/20"]

      tab.click("Undo")
      expect saved_farm(tab) == farm and tab.is_disabled("Undo")
    }
  }
}
