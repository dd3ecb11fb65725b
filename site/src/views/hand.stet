// The hand that picks sheep up from the picture, with a mouse or a finger.
import browser

import ../game
import ../picture/crowd { Figure, figure_at, stage_width }
import ../picture/lane { plot_at }
import ../picture/pen { Point }
import ../state/deals
import ../state/playback
import ../state/selection

// There's one press at a time, and only the pointer that began it can move it or end it.
type Press =
  | idle
  // It holds nobody. It's a click that will put the card away, unless it turns into a swipe.
  | beside_sheep(pointer: Int)
  // She'll go wherever it's let go. If it's a touch, a second finger can still make it a pinch.
  | on_sheep(Grip)
  // The same, once its finger has moved alone. Now no finger may scroll or zoom the page.
  | locked_on(Grip)

data Grip { id: Int, pointer: Int, from: Point, at: Point }

fn Press.grip(self) -> Grip? {
  if self is :on_sheep(grip) | :locked_on(grip) { grip } else { none }
}

fn Press.is_by(self, pointer: Int) -> Bool {
  self == :beside_sheep(pointer) or @grip()?.pointer == pointer
}

var press = Press.idle

pub var is_over_sheep = false

fn on_stage(event: PointerEvent) -> Point {
  scale = stage_width / event.width
  Point { x: event.x * scale, y: event.y * scale }
}

pub fn take_hold(event: PointerEvent) {
  if not playback.is_day or event.button != 0 { return }

  // A second finger mustn't swap the sheep that the first is holding. A press that holds nobody
  // gives way, and so does this pointer's own, in case its release was never heard.
  if @press.grip() is some(grip) and grip.pointer != event.id { return }

  at = on_stage(event)
  if figure_at(selection.figures, at) is some(figure) {
    selection.pick(figure.sheep.id)
    @press = :on_sheep(Grip { id: figure.sheep.id, pointer: event.id, from: at, at })
  } else {
    @press = :beside_sheep(event.id)
  }
}

pub fn follow(event: PointerEvent) {
  at = on_stage(event)
  if edit @press is :on_sheep(grip) | :locked_on(grip) and grip.pointer == event.id { grip.at = at }
  @is_over_sheep = figure_at(selection.figures, at) is not none
}

pub fn let_go(event: PointerEvent) {
  if not @press.is_by(event.id) { return }

  held = @press.grip()
  @press = :idle
  if held is some(grip) { put_down(grip.id, on_stage(event)) } else { selection.pick(none) }
}

// The browser has taken the pointer over, to scroll or zoom, or has been interrupted.
pub fn call_off(event: PointerEvent) {
  if @press.is_by(event.id) { @press = :idle }
}

fn put_down(id: Int, at: Point) {
  // She may have left the stage while she was held, by the keyboard or in another tab.
  if not selection.figures.any(it => it.sheep.id == id) { return }

  match plot_at(at) {
    :pasture => deals.send([id], none)
    :house(house) => deals.send([id], house)
    :elsewhere => {}
  }
}

live is_locked_on = @press is :locked_on(_) and playback.is_day

// The browser takes a touch over unless its first move is stopped, so the stage always listens for
// that. Two fingers that are down before either moves are a pinch, which is left to the browser.
pub fn lock_on(event: TouchEvent) {
  if @press is :on_sheep(grip) and event.touches.size == 1 and playback.is_day {
    @press = :locked_on(grip)
  }

  if @is_locked_on { event.prevent_default() }
}

// Another finger may then land anywhere. The whole page is heard only for that long, since a
// listener like this makes scrolling wait for it.
task keep_page_still {
  run while @is_locked_on

  document.on_touchmove(it => it.prevent_default(), passive: false)
  await sleep(forever)
}

// A held sheep is drawn in her place while the pointer is this near to where it took hold, so that
// a click doesn't jolt her. It has no bearing on where she's sent.
const slack = 8.0

// Draws the sheep that's held under the pointer, and leaves any other as she is.
pub fn carried(figure: Figure) -> Figure {
  claim result.shows_same_as(figure)

  grip = @press.grip() else return figure
  if grip.id != figure.sheep.id or grip.from.distance(grip.at) < slack or not playback.is_day {
    return figure
  }

  Figure {
    ..figure,
    at: Point { ..grip.at, y: grip.at.y + 34.0 },
    size: 64.0,
    lift: 10.0,
    tilt: -0.2,
    stride: 0.7,
  }
}
