// The chart on the bedroom wall, which shows where a flock's gaps are. Each sheep is a bar as tall
// as the number that she must see, from the boldest on the left. The staircase behind them is how
// many would have gone before her, so the first bar to stand above it is a gap.
import browser

import ./crowd { Figure, Mood }
import ./pen { Pen, box, label, line, polygon }

const left = 44.0
const bottom = 336.0
const width = 296.0
const height = 112.0

// A bar can stand this far above the top stair, so that a gap shows there too.
const headroom = 6.0

table chalk(mood: Mood) -> Str {
  :willing => "#7fe0b0"
  :balking => "#ff9db0"
  :closest => "#ffd678"
  :resting => "#8f96b8"
}

// The figures have to be in order, from the boldest.
pub fn draw_chalkboard(pen: Pen, figures: [Figure], goal: Int, caption: Str) {
  claim label(text: caption) called
  claim (draw_marker called) == figures.any(it => it.mood == :closest)

  box(pen, "#8a6238", 26.0, 190.0, 332.0, 174.0, corner: 6.0)
  box(pen, "#1f2f30", 32.0, 196.0, 320.0, 162.0, corner: 3.0)
  label(pen, "#e8efe9", "How many each sheep must see", 192.0, 210.0, 13.0)
  label(pen, "#e8efe9", caption, 192.0, 350.0, 12.0)

  columns = max(figures.size, goal)
  (across, up) = (width / F64(columns), height / F64(columns))
  stairs = staircase(columns, across, up)
  polygon(pen, "rgb(255 255 255 / 0.1)", stairs + [(left + width, bottom)])
  for column, figure in figures {
    tall = bar_height(figure, up)
    gap = if across > 4.0 { across * 0.12 } else { 0.0 }
    pen.fill_style = chalk(figure.mood)
    pen.fill_rect(left + F64(column) * across + gap, bottom - tall, across - 2.0 * gap, tall)
  }

  line(pen, "#ffffff", 1.5, stairs)
  if figures.find_where(it => it.mood == :closest) is some(column) {
    draw_marker(pen, left + (F64(column) + 0.5) * across, bar_height(figures[column], up))
  }
}

// One is added to the bars and the stairs alike, so that a leader has a bar at all.
fn bar_height(figure: Figure, up: F64) -> F64 { min(F64(figure.need + 1) * up, height + headroom) }

// Among hundreds, the closest sheep's bar is thinner than a pixel. So it's drawn again, wider, with
// an arrow below it, and one above if there's room. They're white, so as not to pass for more bar.
fn draw_marker(pen: Pen, x: F64, tall: F64) {
  top = bottom - tall
  box(pen, chalk(:closest), x - 2.5, top, 5.0, tall)
  polygon(pen, "#ffffff", [(x, bottom), (x - 8.0, bottom + 7.0), (x + 8.0, bottom + 7.0)])
  if tall + 16.0 <= height + headroom {
    polygon(pen, "#ffffff", [(x, top - 2.0), (x - 9.0, top - 16.0), (x + 9.0, top - 16.0)])
  }
}

fn staircase(steps: Int, across: F64, up: F64) -> List<(F64, F64)> {
  var corners: List<(F64, F64)> = [(left, bottom)]
  for step in 0..steps {
    y = bottom - F64(step + 1) * up
    corners.push((left + F64(step) * across, y))
    corners.push((left + F64(step + 1) * across, y))
  }

  corners
}
