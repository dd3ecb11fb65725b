// The few shapes from which everything is drawn.
import browser
import math { tau }

pub type Pen = CanvasRenderingContext2D

pub data Point { x: F64, y: F64 }

pub fn Point.toward(self, other: Point, part: F64) -> Point {
  Point { x: mix(@x, other.x, part), y: mix(@y, other.y, part) }
}

pub fn Point.distance(self, other: Point) -> F64 { (@x - other.x).hypot(@y - other.y) }

// A box with round ends, or a disc. `reach` is how far the center of each end is from the middle.
pub data Pill { middle: Point, reach: F64 = 0.0, radius: F64 }

// The space between two pills, which is below zero if they overlap.
pub fn Pill.gap(self, other: Pill) -> F64 {
  across = max((@middle.x - other.middle.x).abs() - @reach - other.reach, 0.0)
  down = @middle.y - other.middle.y
  (across * across + down * down).sqrt() - @radius - other.radius
}

pub fn mix(from: F64, to: F64, part: F64) -> F64 { from + (to - from) * part }

// A number from 0 to 1 that looks random, but is always the same for the same `n`.
pub fn scatter(n: Int) -> F64 {
  wave = (F64(n) * 12.9898 + 1.0).sin() * 43758.5453
  wave - wave.floor()
}

pub fn oval(pen: Pen, color: Str, x: F64, y: F64, wide: F64, tall: F64, tilt: F64 = 0.0) {
  pen.fill_style = color
  pen.begin_path()
  pen.ellipse(x, y, wide, tall, tilt, 0, tau)
  pen.fill()
}

pub fn disc(pen: Pen, color: Str, x: F64, y: F64, radius: F64) {
  oval(pen, color, x, y, radius, radius)
}

pub fn box(pen: Pen, color: Str, x: F64, y: F64, width: F64, height: F64, corner: F64 = 0.0) {
  pen.fill_style = color
  pen.begin_path()
  pen.round_rect(x, y, width, height, corner)
  pen.fill()
}

// A box that shades from one color at the top to another at the bottom.
pub fn wash(pen: Pen, top: Str, bottom: Str, x: F64, y: F64, width: F64, height: F64) {
  shading = pen.create_linear_gradient(0, y, 0, y + height)
  shading.add_color_stop(0, top)
  shading.add_color_stop(1, bottom)
  pen.fill_style = shading
  pen.fill_rect(x, y, width, height)
}

// A pool of light. `rgb` is three numbers, such as "255 220 140".
pub fn glow(pen: Pen, rgb: Str, strength: F64, x: F64, y: F64, radius: F64) {
  light = pen.create_radial_gradient(x, y, 0, x, y, radius)
  light.add_color_stop(0, "rgb({rgb} / {strength})")
  light.add_color_stop(1, "rgb({rgb} / 0)")
  pen.fill_style = light
  pen.fill_rect(x - radius, y - radius, 2.0 * radius, 2.0 * radius)
}

pub fn polygon(pen: Pen, color: Str, corners: [(F64, F64)]) {
  pen.fill_style = color
  pen.begin_path()
  for (x, y) in corners { pen.line_to(x, y) }
  pen.fill()
}

pub fn line(pen: Pen, color: Str, width: F64, points: [(F64, F64)]) {
  pen.stroke_style = color
  pen.line_width = width
  pen.line_cap = :round
  pen.line_join = :round
  pen.begin_path()
  for (x, y) in points { pen.line_to(x, y) }
  pen.stroke()
}

// Overlapping discs, each given as x, y and radius, which make a fleece or a cloud.
pub fn puffs(pen: Pen, color: Str, discs: [(F64, F64, F64)], swell: F64 = 0.0) {
  pen.fill_style = color
  pen.begin_path()
  for (x, y, radius) in discs {
    pen.move_to(x + radius + swell, y)
    pen.arc(x, y, radius + swell, 0, tau)
  }

  pen.fill()
}

// Text that's centered on a point.
pub fn label(pen: Pen, color: Str, text: Str, x: F64, y: F64, size: F64) {
  pen.fill_style = color
  pen.font = "bold {size}px ui-rounded, system-ui, sans-serif"
  pen.text_align = :center
  pen.text_baseline = :middle
  pen.fill_text(text, x, y)
}
