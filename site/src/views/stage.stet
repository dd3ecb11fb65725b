// The canvas, and the loop that paints it.
import browser

import ../game
import ../picture/crowd { stage_height, stage_width }
import ../picture/pen { Pen }
import ../picture/sprites { Sprites }
import ../picture/stage { Scene, draw_stage }
import ../picture/stroll { Stroll }
import ../state/playback
import ../state/selection
import ../words
import ./hand
import ./street { Street }

pub view Stage() {
  <div
    id="stage"
    class="stage"
    on.mount={element.on_touchmove(it => hand.lock_on(it), passive: false)}
  >
    <canvas
      role="img"
      aria-label={words.place(selection.shown)}
      class.over-sheep={hand.is_over_sheep and playback.is_day}
      on.pointerdown={hand.take_hold(event)}
      on.pointermove={hand.follow(event)}
      on.pointerup={hand.let_go(event)}
      on.pointercancel={hand.call_off(event)}
      on.mount={await paint(element)}
    ></canvas>
    <Street/>
  </div>
}

fn paint(canvas: HTMLCanvasElement) {
  pen = canvas.get_context("2d") else return
  var sprites = Sprites(), stroll = Stroll(selection.figures), place = selection.shown
  var last_frame = await Window.next_frame()
  loop {
    now = await Window.next_frame()
    is_still = Window.matches_media("(prefers-reduced-motion: reduce)")
    if is_still or place != selection.shown { stroll = Stroll(selection.figures) }
    figures =
      stroll.advance(selection.figures, (now - last_frame) / 1000.0).map(it => hand.carried(it))
    place = selection.shown
    last_frame = now

    scene = Scene {
      night: game.night,
      news: game.farm.news,
      bedroom: selection.bedroom,
      figures,
      picked: if playback.is_day { selection.featured?.id } else { none },
      elapsed: playback.elapsed,
      seconds: if is_still { 0.0 } else { now / 1000.0 },
    }

    fit(canvas, pen)
    draw_stage(pen, scene, edit sprites)
  }
}

// Gives the canvas a pixel for each of the screen's, and scales the pen to the stage's own units.
fn fit(canvas: HTMLCanvasElement, pen: Pen) {
  width = (F64(canvas.client_width) * window.device_pixel_ratio).to_int_clamped(1, 2400)
  scale = F64(width) / stage_width
  height = (stage_height * scale).to_int_clamped(1, 2400)
  if canvas.width != width or canvas.height != height {
    canvas.width = width
    canvas.height = height
  }

  pen.set_transform(scale, 0, 0, scale, 0, 0)
}
