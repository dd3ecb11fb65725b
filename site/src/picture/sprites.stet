// Drawing hundreds of sheep from their shapes takes longer than a frame. The small ones carry no
// number and come in few kinds, so each kind is drawn once and then stamped.
import browser

import ./crowd { Figure, Mood }
import ./emblems { smallest_numbered }
import ./ewe { draw_sheep }
import ./pen { Pen, Point }
import ../rules/sheep { Nature, Sheep }

// A stamp is this many pixels square, and holds a sheep of `smallest_numbered` at twice the scale.
const side = 80
const feet = Point { x: 40.0, y: 68.0 }

pub type Sprites { stamps: Map<(Nature, Mood), HTMLCanvasElement> = Map() }

pub fn Sprites.new() -> Sprites { Sprites {} }

pub fn Sprites.draw(edit self, pen: Pen, figure: Figure, seconds: F64) {
  if figure.size >= smallest_numbered { return draw_sheep(pen, figure, seconds) }

  // Beyond whether she's a leader, her wariness doesn't show at this size.
  nature = Nature { ..figure.sheep.nature, wariness: min(figure.sheep.nature.wariness, 1) }
  if not @stamps.has((nature, figure.mood)) {
    @stamps[(nature, figure.mood)] = stamp(nature, figure.mood)
  }

  scale = figure.size / (2.0 * smallest_numbered)
  (left, top) = (figure.at.x - feet.x * scale, figure.at.y - figure.lift - feet.y * scale)
  pen.draw_image(@stamps[(nature, figure.mood)], left, top, F64(side) * scale, F64(side) * scale)
}

fn stamp(nature: Nature, mood: Mood) -> HTMLCanvasElement {
  canvas = document.create_element("canvas")
  canvas.width = side
  canvas.height = side
  pen = canvas.get_context("2d") else return canvas
  draw_sheep(
    pen,
    Figure {
      sheep: Sheep { id: 0, nature },
      need: 0,
      mood,
      at: feet,
      size: 2.0 * smallest_numbered,
    },
    0.0,
    has_number: false,
  )
  canvas
}
