// Fingers on the picture.
import random
import test_tabs { BrowserTab, css }

import ../helpers/canvas {
  color, grass, in_pixels, over_crumb, over_pasture, over_tobias, place_of, stage, wall,
  white_fleece,
}
import ../helpers/farms { two_clients }
import ../helpers/flocks { ladder }
import ../helpers/page { go_to, open_farm, saved_farm, signs, wait_two_frames }
import ../helpers/screens { phone, scroll_of, scroll_page_to }
import ../names
import ../picture/crowd { Figure, lined_up, put_to_grass }
import ../picture/pen { Point }
import ../rules/farm { Farm, farm_with, on_night }
import ../rules/street { House }

with test_tabs

fn touch(tab: BrowserTab, point: Point, finger: Int = 1) {
  at = in_pixels(tab, point)
  tab.finger_down(css(".stage"), at.x, at.y, finger)
}

fn slide(tab: BrowserTab, point: Point, finger: Int = 1) {
  at = in_pixels(tab, point)
  tab.finger_move(css(".stage"), at.x, at.y, finger)
}

fn after_move(take farm: Farm, id: Int, to: House?) -> Farm {
  farm.make(:move([id], to))
  farm
}

// Whether a sheep is being carried at this point.
fn is_carried_at(tab: BrowserTab, point: Point) -> Bool {
  wait_two_frames()
  color(tab, point.x, point.y - 12.0) == white_fleece
}

test "a finger can drag a sheep, and a drag that's interrupted moves nobody" {
  farm = farm_with([ladder(8), []], [1, 1])
  tab = open_farm(farm)
  touch(tab, place_of(farm, 0))
  slide(tab, over_tobias)
  expect is_carried_at(tab, over_tobias)
  tab.cancel_touch()
  expect not is_carried_at(tab, over_tobias) and signs(tab) == ["0", "8/8", "0/16"]

  touch(tab, place_of(farm, 0))
  slide(tab, over_tobias)
  tab.finger_up()
  expect signs(tab) == ["0", "0/8", "1/20"]
}

test "a second finger doesn't change which sheep is dragged, or where she goes" {
  set_time_limit(240s)
  farm = two_clients()
  tab = open_farm(farm, each(phone(1024, 768), phone(390, 844)))
  for resting_place in [place_of(farm, 0), wall, over_pasture] {
    for lifting_order in [[1, 2], [2, 1]] {
      touch(tab, place_of(farm, 7))
      slide(tab, over_tobias)
      touch(tab, resting_place, finger: 2)
      for finger in lifting_order { tab.finger_up(finger) }
      expect saved_farm(tab) == after_move(farm, 7, House.student)
      expect signs(tab) == ["0", "3/8", "0/20"]

      tab.click("Undo")
      expect saved_farm(tab) == farm and tab.is_disabled("Undo")
    }
  }
}

test "whatever other fingers do, a drag moves just its own sheep, to where its own finger lets go" {
  set_time_limit(240s)
  farm = two_clients()
  tab = open_farm(farm, phone(390, 844))
  spots = [over_pasture, over_crumb, over_tobias, wall].list()
    + List.filled_by(8, id => place_of(farm, id))
  endings: List<(Point, House?)> = [
    (over_pasture, none),
    (over_tobias, House.student),
    (over_crumb, House.baker),
    (wall, House.baker),
  ]

  // Each drag has a tab of its own. Once a stray finger has scrolled, Chromium may go on counting
  // one that has been lifted, and then tells the page of no more presses.
  var rng = random.new(each(0..36))
  id = rng.below(8)
  touch(tab, place_of(farm, id))
  slide(tab, wall)

  // Finger 1 holds her, while the other two come, go and slide about.
  var others = List<Int>()
  for _ in 0..6 {
    (finger, spot) = (1 + rng.below(3), spots[rng.below(spots.size)])
    if finger != 1 and not others.has(finger) {
      touch(tab, spot, finger)
      others.push(finger)
    } else if finger != 1 and rng.below(2) == 0 {
      tab.finger_up(finger)
      others.retain(it => it != finger)
    } else {
      slide(tab, spot, finger)
    }

    expect saved_farm(tab) == farm
  }

  (end, bedroom) = endings[rng.below(endings.size)]
  slide(tab, end)
  is_interrupted = rng.below(4) == 0
  if is_interrupted {
    tab.cancel_touch()
  } else {
    tab.finger_up()
    for finger in others {
      slide(tab, over_tobias, finger)
      tab.finger_up(finger)
    }
  }

  expect saved_farm(tab) == if is_interrupted { farm } else { after_move(farm, id, bedroom) }
  if saved_farm(tab) != farm { tab.click("Undo") }
  expect saved_farm(tab) == farm and tab.is_disabled("Undo")
}

test "a second finger neither carries the sheep off, nor changes whose card is shown" {
  farm = two_clients()
  tab = open_farm(farm, phone(1024, 768))
  touch(tab, place_of(farm, 7))
  slide(tab, over_tobias)
  touch(tab, each(wall, place_of(farm, 0)), finger: 2)
  slide(tab, over_pasture, finger: 2)
  expect is_carried_at(tab, over_tobias) and not is_carried_at(tab, over_pasture)

  slide(tab, wall)
  tab.finger_up()
  tab.finger_up(2)
  expect tab.has_text(css(".sheep-card"), "Gertie")
}

test "a finger that fidgets outside the picture doesn't call a drag off" {
  farm = two_clients()
  tab = open_farm(farm, phone(390, 844))
  touch(tab, place_of(farm, 7))
  slide(tab, over_tobias)
  tab.finger_down(css(".verdict"), 50.0, 20.0, finger: 2)
  tab.finger_move(css(".verdict"), 53.0, 22.0, finger: 2)
  tab.finger_up()
  tab.finger_up(2)
  expect saved_farm(tab) == after_move(farm, 7, House.student)
}

test "a pinch zooms the page and moves nobody, even if it begins on a sheep and ends on a house" {
  farm = two_clients()
  tab = open_farm(farm, phone(390, 844))
  width = tab.bounding_box(stage()).width
  touch(tab, place_of(farm, 2))
  touch(tab, place_of(farm, 0), finger: 2)
  slide(tab, over_tobias)
  expect tab.bounding_box(stage()).width > width

  tab.finger_up()
  tab.finger_up(2)
  expect saved_farm(tab) == farm and tab.is_disabled("Undo")
}

// Swipes as far as the street, where a dragged sheep would be sent, and returns how far that
// scrolled.
fn swipe_up(tab: BrowserTab, from: Point) -> F64 {
  touch(tab, from)
  before = scroll_of(tab)
  slide(tab, Point { ..from, y: min(over_pasture.y, from.y - 100.0) })
  tab.finger_up()
  scroll_of(tab) - before
}

fn one_sleeper() -> Farm { on_night(farm_with([ladder(8)], [1]), 2) }

test "a swipe up from the wall or the grass scrolls the page, and makes no deal" {
  set_time_limit(120s)
  screen = each(phone(844, 390), phone(667, 375), phone(568, 320), phone(390, 844))
  tab = open_farm(one_sleeper(), screen)
  expect swipe_up(tab, wall) > 0.0
  expect swipe_up(tab, grass) > 0.0
  expect signs(tab) == ["0", "8/8"] and tab.is_disabled("Undo")
}

test "a touch that begins on a sheep drags her by day, and scrolls the page by night" {
  set_time_limit(120s)
  farm = one_sleeper()
  tab = open_farm(farm, phone(844, 390))
  touch(tab, place_of(farm, 6))
  scrolled = scroll_of(tab)
  slide(tab, over_pasture)
  expect scroll_of(tab) == scrolled
  tab.finger_up()
  expect scroll_of(tab) == scrolled and signs(tab) == ["1", "6/8"]
  expect tab.is_visible("Moving Fern leaves 1 client awake.")

  tab.click("Undo")
  expect signs(tab) == ["0", "8/8"]
  tab.click("Lights out")
  expect swipe_up(tab, place_of(farm, 1)) > 0.0
}

type Sight = bedroom | field | night

test "a swipe from anywhere but a sheep by day scrolls the page, and changes nothing else" {
  set_time_limit(240s)
  var farm = on_night(farm_with([ladder(12), ladder(5)], [1, 1]), 2)
  farm.make(:move([12, 13, 14, 15, 16], none))
  tab = open_farm(farm, phone(568, 320))
  sight = each(Sight.all)
  holdable: List<Figure> = match sight {
    :bedroom => lined_up(farm.tonight().bedrooms[0].run)
    :field => put_to_grass(farm.flock[12..])
    :night => []
  }

  if sight == :field { go_to(tab, "Pasture") }
  if sight == :night {
    tab.click("Lights out")
    tab.click("Skip to morning")
  } else {
    touch(tab, holdable[1].middle())
    tab.finger_up()
    expect tab.count(css(".sheep-card"), showing: names.name(holdable[1].sheep)) == 1
  }

  (saved, shown) = (saved_farm(tab), tab.screen())
  for y in [150.0, 300.0, 450.0, 580.0] {
    for x in [15.0, 250.0, 480.0, 710.0, 945.0] {
      from = Point { x, y }
      if holdable.any(it => it.middle().distance(from) < 0.6 * it.size) { continue }
      scroll_page_to(tab, 50.0)
      expect swipe_up(tab, from) > 0.0
      expect saved_farm(tab) == saved and tab.screen() == shown
    }
  }
}

test "a tap on a sheep shows her card, and a tap beside her goes back to the closest" {
  farm = two_clients()
  tab = open_farm(farm, phone(390, 844))
  for (spot, name) in [(place_of(farm, 7), "Gertie"), (grass, "Mabel")] {
    touch(tab, spot)
    tab.finger_up()
    expect tab.has_text(css(".sheep-card"), name)
  }
}
