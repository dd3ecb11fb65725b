// What the page tests share.
import json
import test_tabs { BrowserTab, css, open_blank_tab, wait }

import ./picture/crowd { lined_up, stage_width }
import ./picture/pen { Point }
import ./rules/farm { Farm }

// Opens the page with this game saved. Few frames are drawn, to keep the tests quick.
pub fn open_farm(farm: Farm) -> BrowserTab { open_save(json.encode(farm)) }

pub fn open_save(text: Str) -> BrowserTab {
  tab = open_blank_tab()
  tab.store(:local, "farm", text)
  tab.set_frame_rate(5)
  tab.visit("/")
  tab
}

pub data Screen { width: Int, height: Int, has_touch: Bool = true }

pub fn phone(width: Int, height: Int) -> Screen { Screen { width, height } }

pub fn open_on(screen: Screen, farm: Farm) -> BrowserTab {
  tab = open_blank_tab()
  if screen.has_touch { tab.add_touch_screen() }
  tab.resize(screen.width, screen.height)
  tab.store(:local, "farm", json.encode(farm))
  tab.set_frame_rate(5)
  tab.visit("/")
  tab
}

// Puts another game in an open tab. Chromium smooths letters differently from one tab to the next,
// so pictures of lettering can only be compared within one.
pub fn swap_farm(tab: BrowserTab, farm: Farm) {
  tab.store(:local, "farm", json.encode(farm))
  wait(400ms)
}

// The night, the size of the flock and the coins.
pub fn figures(tab: BrowserTab) -> List<Text> { tab.texts(css(".figures dd")) }

pub fn signs(tab: BrowserTab) -> List<Text> { tab.texts(css("button.plot b")) }

pub fn verdict(tab: BrowserTab) -> List<Text> { tab.texts(css(".verdict h2, .explanation")) }

pub fn tells_of_lost_save(tab: BrowserTab) -> Bool {
  tab.is_visible("Your saved game couldn’t be read, so this is a new one.")
}

pub fn go_to(tab: BrowserTab, name: Str) { tab.click(css("button.plot", showing: name)) }

pub fn play_night(tab: BrowserTab) {
  tab.click("Lights out")
  tab.click("Skip to morning")
  tab.click("Start the next day")
}

pub fn start_new_game(tab: BrowserTab) {
  tab.click("How to play")
  tab.click("New game")
  tab.click("Start over")
}

// Whether all of it is on a screen of 320 by 568.
pub fn fits_phone(tab: BrowserTab, target: Str) -> Bool {
  box = tab.bounding_box(target)
  0.0 <= box.x
    and box.x + box.width <= 320.0
    and 0.0 <= box.y
    and box.y + box.height <= 568.0
    and not tab.overflows_horizontally(target)
}

// Whether all of it is on the screen, and none of it is under the bar with the main buttons.
pub fn is_in_view(tab: BrowserTab, screen: Screen, target: Str) -> Bool {
  box = tab.bounding_box(target)
  0.0 <= box.x
    and box.x + box.width <= F64(screen.width)
    and 0.0 <= box.y
    and box.y + box.height <= F64(screen.height)
    and not box.overlaps(tab.bounding_box(css(".top .buttons")))
}

// How far down the page has been scrolled.
pub fn scroll_of(tab: BrowserTab) -> F64 { -tab.bounding_box(css("html")).y }

// Stops at the end of the page, if that comes first.
pub fn scroll_page_to(tab: BrowserTab, y: F64) {
  tab.scroll_by(css("html"), 0.0, y - scroll_of(tab))
}

pub fn stage() -> Text { css(".stage canvas") }

// Turns a point of the stage into pixels of the canvas.
pub fn in_pixels(tab: BrowserTab, point: Point) -> Point {
  scale = tab.bounding_box(stage()).width / stage_width
  Point { x: point.x * scale, y: point.y * scale }
}

pub fn color(tab: BrowserTab, x: F64, y: F64) -> Text {
  at = in_pixels(tab, Point { x, y })
  found = tab.color_at(stage(), at.x, at.y)
  "#{found.r.hex(2)}{found.g.hex(2)}{found.b.hex(2)}"
}

// Where a sheep of the first bedroom stands by day.
pub fn place_of(farm: Farm, id: Int) -> Point {
  figure = lined_up(farm.tonight().bedrooms[0].run).first_where(it => it.sheep.id == id)
    else panic("she isn't there")
  figure.middle()
}

pub fn point_at_sheep(tab: BrowserTab, farm: Farm, id: Int) {
  at = in_pixels(tab, place_of(farm, id))
  tab.point_at(stage(), at.x, at.y)
}

pub fn click_sheep(tab: BrowserTab, farm: Farm, id: Int) {
  point_at_sheep(tab, farm, id)
  tab.pointer_down()
  tab.pointer_up()
}
