// Marks that single a sheep out from the crowd.
import browser
import math { tau }

import ./bubble { Bubble, letter_size, outline }
import ./crowd { Figure, stage_height, stage_width }
import ./emblems { charm_of }
import ./pen { Pen, label, line, puffs }

// The ring breaks off on either side of her charm. One that was wide enough to go round it would
// cross more of her neighbours' tags.
pub fn draw_ring(pen: Pen, figure: Figure) {
  pen.save()
  if charm_of(figure) is some(charm) {
    pen.begin_path()
    pen.arc(charm.middle.x, charm.middle.y, charm.radius, 0, tau)
    pen.rect(0, 0, stage_width, stage_height)
    pen.clip(:evenodd)
  }

  radius = max(figure.size * 0.62, 20.0)
  pen.stroke_style = "#ffd678"
  pen.line_width = 3
  pen.begin_path()
  pen.ellipse(figure.at.x, figure.middle().y, radius, radius * 0.82, 0, 0, tau)
  pen.stroke()
  pen.restore()
}

pub fn draw_speech(pen: Pen, figure: Figure, text: Str, crowd: [Figure]) {
  claim label(text: text) called and label.calls.size == 1

  bubble = Bubble(figure, text, crowd)
  (middle, reach) = (bubble.body.middle, bubble.body.reach)
  ends = [(middle.x - reach, middle.y), (middle.x + reach, middle.y)]
  tail = bubble.tail.map(it => (it.middle.x, it.middle.y, it.radius))
  for (color, swell) in [("#3a2500", outline), ("#ffd678", 0.0)] {
    puffs(pen, color, tail, swell)
    line(pen, color, 2.0 * (bubble.body.radius + swell), ends)
  }

  label(pen, "#3a2500", text, middle.x, middle.y + 0.5, letter_size)
}
