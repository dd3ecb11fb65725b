// Marks that single a sheep out from the crowd.
import browser
import math { tau }

import ./crowd { Figure }
import ./pen { Pen, Point, box, label, polygon }

pub fn draw_ring(pen: Pen, figure: Figure) {
  radius = max(figure.size * 0.62, 20.0)
  pen.stroke_style = "#ffd678"
  pen.line_width = 3
  pen.begin_path()
  pen.ellipse(figure.at.x, figure.middle().y, radius, radius * 0.82, 0, 0, tau)
  pen.stroke()
}

pub fn draw_speech(pen: Pen, figure: Figure, text: Str) {
  claim label(text: text) called and label.calls.size == 1

  width = 22.0 + 8.6 * F64(text.char_count())
  tip = Point { x: figure.at.x + figure.size * 0.1, y: figure.at.y - figure.size * 0.74 }
  left = max(tip.x - width / 2.0, 6.0)
  box(pen, "#ffd678", left, tip.y - 38.0, width, 27.0, corner: 13.0)
  polygon(pen, "#ffd678", [
    (tip.x - 6.0, tip.y - 12.0),
    (tip.x + 6.0, tip.y - 12.0),
    (tip.x, tip.y),
  ])
  label(pen, "#3a2500", text, left + width / 2.0, tip.y - 24.0, 14.0)
}
