// The canvas, the loop that paints it, and the hand that picks sheep up from it.
import browser

import ../game
import ../picture/crowd { Figure, figure_at, stage_height, stage_width }
import ../picture/lane { plot_at }
import ../picture/pen { Pen, Point }
import ../picture/sprites { Sprites }
import ../picture/stage { Scene, draw_stage }
import ../picture/stroll { Stroll }
import ../words
import ./street { Street }

// A press becomes a drag once the pointer has moved this far.
const slack = 8.0

// A press on the picture. Only its own pointer can carry the sheep that it began on, or let her go.
data Grip { id: Int?, pointer: Int, from: Point, at: Point, has_moved_alone: Bool = false }

var grip: Grip? = none
var is_over_sheep = false

pub view Stage() {
  <div
    id="stage"
    class="stage"
    on.mount={element.on_touchmove(it => keep_drag(it), passive: false)}
  >
    <canvas
      role="img"
      aria-label={words.place(game.shown)}
      class.over-sheep={@is_over_sheep and game.is_day}
      on.pointerdown={take_hold(event)}
      on.pointermove={follow(event)}
      on.pointerup={let_go(event)}
      on.pointercancel={if @grip?.pointer == event.id { @grip = none }}
      on.mount={await paint(element)}
    ></canvas>
    <Street/>
  </div>
}

fn on_stage(event: PointerEvent) -> Point {
  scale = stage_width / event.width
  Point { x: event.x * scale, y: event.y * scale }
}

fn take_hold(event: PointerEvent) {
  if not game.is_day or event.button != 0 { return }
  if @grip?.id is not none and @grip?.pointer != event.id { return }
  at = on_stage(event)
  found = figure_at(game.figures, at)?.sheep.id
  if found is not none { game.pick(found) }
  @grip = Grip { id: found, pointer: event.id, from: at, at }
}

// The browser takes a touch over to scroll or zoom, unless it's stopped here for a sheep's drag.
// Two fingers that are down before either moves are a pinch, which is left to it.
fn keep_drag(event: TouchEvent) {
  if edit @grip is some(held) and held.id is not none and game.is_day {
    if event.touches.size == 1 { held.has_moved_alone = true }
    if held.has_moved_alone { event.prevent_default() }
  }
}

// Another finger may land anywhere. The whole page is heard only for the drag, since a listener
// like this makes scrolling wait for it.
task keep_drag_everywhere {
  run while @grip?.has_moved_alone == true

  document.on_touchmove(it => keep_drag(it), passive: false)
  await sleep(forever)
}

fn follow(event: PointerEvent) {
  at = on_stage(event)
  if edit @grip is some(held) and held.pointer == event.id { held.at = at }
  @is_over_sheep = figure_at(game.figures, at) is not none
}

fn let_go(event: PointerEvent) {
  if @grip?.pointer != event.id { return }
  held = @grip.take() else return

  // A press beside the sheep puts the card away only now, since it might have become a swipe.
  id = held.id else return game.pick(none)
  if not game.figures.any(it => it.sheep.id == id) { return }
  match plot_at(on_stage(event)) {
    :pasture => game.send([id], none)
    :house(house) => game.send([id], house)
    :elsewhere => {}
  }
}

// Puts the sheep that's being dragged under the pointer.
fn carried(figure: Figure) -> Figure {
  claim result.shows_same_as(figure)

  held = @grip else return figure
  if held.id != figure.sheep.id or held.from.distance(held.at) < slack or not game.is_day {
    return figure
  }

  Figure {
    ..figure,
    at: Point { ..held.at, y: held.at.y + 34.0 },
    size: 64.0,
    lift: 10.0,
    tilt: -0.2,
    stride: 0.7,
  }
}

fn paint(canvas: HTMLCanvasElement) {
  pen = canvas.get_context("2d") else return
  var sprites = Sprites(), stroll = Stroll(game.figures), place = game.shown
  var last_frame = await Window.next_frame()
  loop {
    now = await Window.next_frame()
    is_still = Window.matches_media("(prefers-reduced-motion: reduce)")
    if is_still or place != game.shown { stroll = Stroll(game.figures) }
    figures = stroll.advance(game.figures, (now - last_frame) / 1000.0).map(it => carried(it))
    place = game.shown
    last_frame = now

    scene = Scene {
      night: game.night,
      news: game.farm.news,
      bedroom: game.bedroom,
      figures,
      picked: if game.is_day { game.featured?.id } else { none },
      elapsed: game.elapsed,
      seconds: if is_still { 0.0 } else { now / 1000.0 },
    }

    fit(canvas, pen)
    draw_stage(pen, scene, edit sprites)
  }
}

// Gives the canvas a pixel for each of the screen's, and scales the pen to the stage's own units.
fn fit(canvas: HTMLCanvasElement, pen: Pen) {
  width = (F64(canvas.client_width) * window.device_pixel_ratio).to_int_clamped(1, 2400)
  scale = F64(width) / stage_width
  height = (stage_height * scale).to_int_clamped(1, 2400)
  if canvas.width != width or canvas.height != height {
    canvas.width = width
    canvas.height = height
  }

  pen.set_transform(scale, 0, 0, scale, 0, 0)
}
