// The canvas, and the loop that paints it.
import browser

import ../game
import ../picture/crowd { figure_at, stage_height, stage_width }
import ../picture/pen { Point }
import ../picture/sprites { Sprites }
import ../picture/stage { Scene, draw_stage }
import ./street { Street }
import ../words

pub view Stage() {
  <div class="stage">
    <canvas
      role="img"
      aria-label={words.place(game.shown)}
      on.pointerdown={game.pick(figure_at(game.figures, on_stage(event))?.sheep.id)}
      on.mount={await paint(element)}
    ></canvas>
    <Street/>
  </div>
}

fn on_stage(event: PointerEvent) -> Point {
  scale = stage_width / event.width
  Point { x: event.x * scale, y: event.y * scale }
}

fn paint(canvas: HTMLCanvasElement) {
  pen = canvas.get_context("2d") else return
  var sprites = Sprites()
  loop {
    now = await Window.next_frame()
    fit(canvas, pen)
    draw_stage(
      pen,
      Scene {
        night: game.night,
        news: game.farm.news,
        bedroom: game.bedroom,
        figures: game.figures,
        picked: if game.is_day { game.featured?.id } else { none },
        elapsed: game.elapsed,
        seconds: now / 1000.0,
      },
      edit sprites,
    )
  }
}

// Gives the canvas a pixel for each of the screen's, and scales the pen to the stage's own units.
fn fit(canvas: HTMLCanvasElement, pen: CanvasRenderingContext2D) {
  width = (F64(canvas.client_width) * window.device_pixel_ratio).to_int_clamped(1, 2400)
  scale = F64(width) / stage_width
  if canvas.width != width {
    canvas.width = width
    canvas.height = (stage_height * scale).to_int_clamped(1, 2400)
  }

  pen.set_transform(scale, 0, 0, scale, 0, 0)
}
