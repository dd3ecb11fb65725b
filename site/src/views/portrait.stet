// A small picture of one sheep.
import browser

import ../picture/crowd { Figure }
import ../picture/ewe { draw_sheep }
import ../picture/pen { Point }
import ../rules/sheep { Height, Nature, Sheep }

pub view Portrait(nature: Nature, height: Height) {
  live figure = Figure {
    sheep: Sheep { id: 0, nature },
    need: nature.need(height),
    mood: :resting,
    at: Point { x: 64.0, y: 110.0 },
    size: 112.0,
  }

  // A new key makes a new canvas, which is painted once.
  <canvas
    key={(nature, height)}
    class="portrait"
    width="128"
    height="128"
    aria-hidden="true"
    on.mount={if element.get_context("2d") is some(pen) { draw_sheep(pen, @figure, 0.0) }}
  ></canvas>
}
