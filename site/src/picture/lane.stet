// Draws Lullaby Lane along the top of the stage: the pasture, and then the six houses.
import ./crowd { stage_width }
import ./pen { Pen, Point, box, disc, glow, label, line, oval, polygon, puffs, scatter, wash }
import ./room { ceiling, draw_weather, wallpaper }
import ../rules/street { House, News }

const plot_width = stage_width / 7.0

// The page's buttons cover the pavement below this.
const ground = 122.0

// A stranger hasn't signed on yet.
pub type Occupant = stranger | awake | asleep

// How wide and how tall each house is, and how many windows it has on each floor.
table build(house: House) -> (F64, F64, Int) {
  :baker    => (70.0, 40.0, 2)
  :student  => (56.0, 68.0, 2)
  :nurse    => (84.0, 42.0, 3)
  :captain  => (62.0, 72.0, 2)
  :judge    => (96.0, 68.0, 3)
  :countess => (120.0, 76.0, 5)
}

pub type Plot = pasture | house(House) | elsewhere

pub fn plot_at(point: Point) -> Plot {
  if not (0.0 <= point.x < stage_width and 0.0 <= point.y < ceiling) { return :elsewhere }
  plot = (point.x / plot_width).floor().to_int_clamped(0, House.all.size)
  if plot == 0 { :pasture } else { :house(House.all[plot - 1]) }
}

pub fn draw_lane(pen: Pen, news: News, seconds: F64) {
  wash(pen, "#0d1238", "#3b3572", 0.0, 0.0, stage_width, ground)
  for star in 0..70 {
    twinkle = 0.55 + 0.35 * (seconds * (0.6 + scatter(star)) + F64(star)).sin()
    (x, y) = (stage_width * scatter(star + 200), 90.0 * scatter(star + 300))
    disc(pen, "rgb(225 230 255 / {twinkle})", x, y, 0.6 + 0.7 * scatter(star))
  }

  draw_weather(pen, news, "#181b46", 48.0, 32.0)
  for hill in 0..5 {
    oval(pen, "#252a5a", 150.0 + 210.0 * F64(hill), ground, 170.0, 26.0 + 22.0 * scatter(hill))
  }

  draw_paddock(pen)
  box(pen, "#14132b", 0.0, ground, stage_width, ceiling - ground)
}

fn draw_paddock(pen: Pen) {
  oval(pen, "#35665c", 56.0, ground, 84.0, 42.0)
  line(pen, "#3a2a2f", 5.0, [(100.0, 100.0), (100.0, 72.0)])
  puffs(pen, "#2b5a55", [(100.0, 62.0, 15.0), (88.0, 72.0, 11.0), (112.0, 72.0, 11.0)])
  line(pen, "#c8965c", 2.0, [(6.0, 112.0), (128.0, 112.0)])
  for post in 0..7 {
    box(pen, "#c8965c", 8.0 + 19.0 * F64(post), 107.0, 3.0, 15.0)
  }
}

pub fn draw_house(pen: Pen, house: House, occupant: Occupant, seconds: F64) {
  (width, height, windows) = build(house)
  middle = plot_width * (F64(Int(house)) + 1.5)
  (left, right, top) = (middle - width / 2.0, middle + width / 2.0, ground - height)
  if occupant == :awake {
    glow(pen, "255 200 110", 0.22, middle, ground - height / 2.0, 66.0)
  }

  roof = if occupant == :stranger { "#191a3c" } else { "#211c38" }
  box(pen, roof, right - 20.0, top - 24.0, 9.0, 20.0)
  box(
    pen,
    if occupant == :stranger { "#1f2148" } else { wallpaper(house) },
    left,
    top,
    width,
    height,
  )
  polygon(pen, roof, [
    (left - 6.0, top + 2.0),
    (left + 26.0, top - 24.0),
    (right - 26.0, top - 24.0),
    (right + 6.0, top + 2.0),
  ])

  glass = if occupant == :awake { "#ffd678" } else { "#161736" }
  for floor in 0..(if height > 60.0 { 2 } else { 1 }) {
    for window in 0..windows {
      x = left + width * (F64(window) + 0.5) / F64(windows)
      box(pen, glass, x - 6.5, top + 11.0 + 29.0 * F64(floor), 13.0, 18.0, corner: 3.0)
    }
  }

  if occupant == :asleep { draw_snores(pen, middle - 10.0, top - 8.0, 14.0, seconds) }
}

pub fn draw_snores(pen: Pen, x: F64, y: F64, size: F64, seconds: F64) {
  for snore in 0..3 {
    age = seconds * 0.4 + F64(snore) / 3.0
    part = age - age.floor()
    color = "rgb(200 215 255 / {1.0 - part * part})"
    label(pen, color, "z", x + 1.8 * size * part, y - 2.2 * size * part, size * (0.7 + part))
  }
}
