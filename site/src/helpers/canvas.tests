// Looks at the picture, and points at it with a mouse.
import test_tabs { BrowserTab, css }

import ../picture/crowd { lined_up, stage_width }
import ../picture/pen { Point }
import ../rules/farm { Farm }

// Places on the stage. They're the tests' own figures, and aren't worked out from the picture's.
pub const over_pasture = Point { x: 60.0, y: 90.0 }
pub const over_crumb = Point { x: 200.0, y: 90.0 }
pub const over_tobias = Point { x: 340.0, y: 90.0 }
pub const over_okafor = Point { x: 480.0, y: 90.0 }
pub const wall = Point { x: 580.0, y: 340.0 }
pub const grass = Point { x: 700.0, y: 480.0 }

pub const white_fleece = "#fbf6ea"
pub const black_fleece = "#26222f"

pub fn stage() -> Text { css(".stage canvas") }

// Turns a point of the stage into pixels of the canvas.
pub fn in_pixels(tab: BrowserTab, point: Point) -> Point {
  scale = tab.bounding_box(stage()).width / stage_width
  Point { x: point.x * scale, y: point.y * scale }
}

pub fn color(tab: BrowserTab, x: F64, y: F64) -> Text {
  at = in_pixels(tab, Point { x, y })
  found = tab.color_at(stage(), at.x, at.y)
  "#{found.r.hex(2)}{found.g.hex(2)}{found.b.hex(2)}"
}

// Where a sheep of the first bedroom stands by day.
pub fn place_of(farm: Farm, id: Int) -> Point {
  figure = lined_up(farm.tonight().bedrooms[0].run).first_where(it => it.sheep.id == id)
    else panic("she isn't there")
  figure.middle()
}

pub fn point_at(tab: BrowserTab, point: Point) {
  at = in_pixels(tab, point)
  tab.point_at(stage(), at.x, at.y)
}

pub fn click_at(tab: BrowserTab, point: Point) {
  point_at(tab, point)
  tab.pointer_down()
  tab.pointer_up()
}

pub fn click_sheep(tab: BrowserTab, farm: Farm, id: Int) { click_at(tab, place_of(farm, id)) }

// Leaves the button down.
pub fn start_dragging_leader(tab: BrowserTab, farm: Farm, to: Point) {
  point_at(tab, place_of(farm, 0))
  tab.pointer_down()
  point_at(tab, to)
}
