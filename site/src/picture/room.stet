// Draws a bedroom, whose floor has turned to meadow, or the real meadow outside.
import ./crowd { stage_height, stage_width }
import ./pen { Pen, Point, box, disc, line, mix, oval, polygon, scatter, wash }
import ../rules/street { House, News, Rails }

pub const ceiling = 170.0
const skirting = 392.0
const horizon = 270.0

pub table wallpaper(house: House) -> Str {
  :baker    => "#6d4a6b"
  :student  => "#3f5b7d"
  :nurse    => "#3d6a6c"
  :captain  => "#34477c"
  :judge    => "#6b4448"
  :countess => "#553d82"
}

pub fn draw_room(pen: Pen, house: House, news: News) {
  box(pen, wallpaper(house), 0.0, ceiling, stage_width, skirting - ceiling)
  for stripe in 0..20 {
    box(pen, "rgb(255 255 255 / 0.045)", 48.0 * F64(stripe), ceiling, 22.0, skirting - ceiling)
  }

  wash(pen, "rgb(12 10 32 / 0.55)", "rgb(12 10 32 / 0)", 0.0, ceiling, stage_width, 90.0)
  draw_window(pen, news)
  box(pen, "#cdbfb0", 0.0, skirting - 12.0, stage_width, 12.0)
  draw_meadow(pen, skirting)
}

pub fn draw_pasture(pen: Pen) {
  wash(pen, "#232659", "#6a558a", 0.0, ceiling, stage_width, horizon - ceiling)
  for hill in 0..4 {
    oval(pen, "#2c4f58", 60.0 + 290.0 * F64(hill), horizon, 240.0, 30.0 + 36.0 * scatter(hill + 7))
  }

  draw_meadow(pen, horizon)
}

fn draw_meadow(pen: Pen, top: F64) {
  depth = stage_height - top
  wash(pen, "#35665c", "#4f8f68", 0.0, top, stage_width, depth)
  for tuft in 0..60 {
    x = stage_width * scatter(tuft)
    y = top + 12.0 + (depth - 14.0) * scatter(tuft + 100)
    line(pen, "rgb(160 220 160 / 0.3)", 1.5, [(x - 4.0, y - 6.0), (x, y), (x + 3.0, y - 8.0)])
    if tuft % 5 == 0 { disc(pen, "#f3e9c6", x + 3.0, y - 9.0, 2.2) }
  }
}

fn draw_window(pen: Pen, news: News) {
  box(pen, "#e4d7c5", 398.0, 202.0, 124.0, 134.0, corner: 4.0)
  sky = if news == :thunder { "#2b2d42" } else { "#141a45" }
  box(pen, sky, 405.0, 209.0, 110.0, 120.0)
  for star in 0..12 {
    disc(pen, "#cfd6ff", 410.0 + 100.0 * scatter(star), 214.0 + 110.0 * scatter(star + 40), 1.0)
  }

  draw_weather(pen, news, sky, 486.0, 238.0)
  box(pen, "#e4d7c5", 458.0, 209.0, 4.0, 120.0)
  box(pen, "#e4d7c5", 405.0, 268.0, 110.0, 4.0)
  polygon(pen, "#c9737b", [
    (386.0, 196.0), (424.0, 196.0), (402.0, 290.0), (410.0, 346.0), (386.0, 346.0),
  ])
  polygon(pen, "#c9737b", [
    (534.0, 196.0), (504.0, 196.0), (518.0, 290.0), (510.0, 346.0), (534.0, 346.0),
  ])
  line(pen, "#3a2a2f", 5.0, [(380.0, 196.0), (540.0, 196.0)])
}

// The moon, or the storm that hides it.
pub fn draw_weather(pen: Pen, news: News, sky: Str, x: F64, y: F64) {
  if news == :thunder {
    polygon(pen, "#ffe27a", [
      (x, y - 4.0),
      (x - 9.0, y + 14.0),
      (x - 1.0, y + 13.0),
      (x - 5.0, y + 27.0),
      (x + 9.0, y + 7.0),
      (x + 2.0, y + 8.0),
      (x + 7.0, y - 4.0),
    ])
    oval(pen, "#767b99", x, y - 6.0, 23.0, 8.0)
    disc(pen, "#767b99", x - 3.0, y - 12.0, 10.0)
    return
  }

  disc(pen, "#fdf3c9", x, y, 16.0)
  if news != :full_moon { disc(pen, sky, x - 7.0, y - 4.0, 14.0) }
}

// The fence runs from the back of the room to the front. These are the feet of its end posts.
const back = Point { x: 604.0, y: 440.0 }
const front = Point { x: 516.0, y: 586.0 }

// The ground under the fence, from 0 at the back to 1 at the front.
pub fn along_fence(part: F64) -> Point { back.toward(front, part) }

pub fn draw_fence(pen: Pen, rails: Rails) {
  line(pen, "rgb(10 20 30 / 0.22)", 10.0, [(back.x + 5.0, back.y), (front.x + 5.0, front.y)])
  for rail in 1..=rails {
    up = 20.0 + 15.0 * F64(rail)
    ends = [(back.x, back.y - 0.8 * up), (front.x, front.y - up)]
    line(pen, "#6e4a2b", 8.0, ends)
    line(pen, "#e0b57e", 5.0, ends)
  }

  for part in [0.0, 0.5, 1.0] {
    Point { x, y } = along_fence(part)
    tall = (36.0 + 15.0 * F64(rails)) * mix(0.8, 1.0, part)
    box(pen, "#6e4a2b", x - 6.0, y - tall, 12.0, tall, corner: 4.0)
    box(pen, "#c8965c", x - 4.0, y - tall + 2.0, 7.0, tall - 4.0, corner: 3.0)
  }
}
