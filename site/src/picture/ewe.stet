// Draws one sheep. She's designed 100 units long, facing right, with her feet at the origin.
import browser

import ./crowd { Figure, Mood }
import ./emblems { blank_tag, breath, numbered_tag }
import ./pen { Pen, Pill, box, disc, label, line, oval, polygon, puffs }
import ../rules/sheep { Nature, Ribbon }

const fleece: [(F64, F64, F64); 8] = [
  (-8.0, -40.0, 24.0),
  (-31.0, -38.0, 14.0),
  (-24.0, -53.0, 14.0),
  (-6.0, -59.0, 14.0),
  (12.0, -52.0, 14.0),
  (16.0, -33.0, 15.0),
  (-18.0, -26.0, 13.0),
  (-45.0, -46.0, 6.0),
]

table ribbon_color(ribbon: Ribbon) -> Str {
  :red   => "#e5484d"
  :blue  => "#3e8bff"
  :gold  => "#f5b81f"
  :green => "#2fb36b"
}

pub table tag_color(mood: Mood) -> Str {
  :willing => "#1f7a55"
  :balking => "#a83a52"
  :closest => "#b85c00"
  :resting => "#5c6285"
}

pub fn draw_sheep(pen: Pen, figure: Figure, seconds: F64, has_number: Bool = true) {
  // The only lettering on her is her number, and each mark means what the legend says it does.
  claim before label(text: text) { text == "{figure.need}" }
  claim (label called) == has_number
  claim (draw_scarf called) == (figure.sheep.nature.quirk == :loyal)
  claim (draw_charm called) == (figure.sheep.nature.quirk == :superstitious)
  claim (draw_crown called) == (figure.sheep.nature.wariness == 0)

  nature = figure.sheep.nature
  pen.save()
  pen.translate(figure.at.x, figure.at.y)
  pen.scale(figure.size / 100.0, figure.size / 100.0)
  oval(pen, "rgb(10 20 30 / 0.28)", -4.0, 0.0, 40.0, 8.0)
  pen.translate(0, -figure.lift * 100.0 / figure.size)
  pen.rotate(figure.tilt)
  for (x, outward) in [(-22.0, -16.0), (10.0, 16.0)] {
    line(pen, "#2b2535", 7.0, [
      (x, -20.0),
      (x + outward * figure.stride, -3.0 - 5.0 * figure.stride.abs()),
    ])
  }

  pen.translate(0, breath * (seconds * 2.0 + F64(figure.sheep.id)).sin())
  puffs(pen, if nature.is_black { "#7b7494" } else { "#b9b2c8" }, fleece, swell: 2.0)
  puffs(pen, if nature.is_black { "#26222f" } else { "#fbf6ea" }, fleece)
  draw_head(pen, nature, figure.mood)
  draw_tag(pen, figure, has_number)
  pen.restore()
}

fn draw_head(pen: Pen, nature: Nature, mood: Mood) {
  face = if nature.is_black { "#5d5573" } else { "#3a3247" }
  oval(pen, face, 35.0, -50.0, 16.0, 12.5, tilt: 0.5)
  draw_ribbon(pen, nature)
  oval(pen, face, 21.0, -55.0, 9.0, 4.0, tilt: -0.6)
  disc(pen, if nature.is_black { "#26222f" } else { "#fbf6ea" }, 29.0, -63.0, 7.0)
  if nature.wariness == 0 { draw_crown(pen) }
  if nature.quirk == :superstitious { draw_charm(pen) }

  // A sheep that won't go looks back at the others.
  disc(pen, "white", 37.0, -53.0, 4.6)
  disc(pen, "#17131f", if mood is :balking | :closest { 35.0 } else { 38.6 }, -53.0, 2.4)
}

// Every sheep has a ribbon, and a loyal one wears hers as a scarf.
fn draw_ribbon(pen: Pen, nature: Nature) {
  color = ribbon_color(nature.ribbon)
  if nature.quirk == :loyal {
    draw_scarf(pen, color)
  } else {
    polygon(pen, color, [(19.0, -40.0), (35.0, -27.0), (35.0, -39.0), (19.0, -28.0)])
  }
}

fn draw_scarf(pen: Pen, color: Str) {
  line(pen, color, 10.0, [(17.0, -50.0), (23.0, -37.0), (35.0, -33.0)])
  line(pen, color, 9.0, [(25.0, -36.0), (23.0, -15.0)])
}

// It's a four-leaf clover on a stalk, and its leaves have to stay within the charm's radius.
fn draw_charm(pen: Pen) {
  (x, y) = (emblems.charm.middle.x, emblems.charm.middle.y)
  line(pen, "#d9c2ff", 2.5, [(x - 5.0, y + 14.0), (x - 1.0, y + 4.0)])
  puffs(pen, "#c59bff", [
    (x - 7.0, y - 2.0, 5.5),
    (x + 7.0, y - 2.0, 5.5),
    (x, y - 9.0, 5.5),
    (x, y + 4.0, 5.0),
  ])
}

fn draw_crown(pen: Pen) {
  polygon(pen, "#ffcf4d", [
    (20.0, -67.0), (18.0, -83.0), (25.0, -76.0), (30.0, -86.0), (34.0, -76.0), (41.0, -82.0),
    (38.0, -66.0),
  ])
}

// The tag says how many she must see, and its color says whether she will.
fn draw_tag(pen: Pen, figure: Figure, has_number: Bool) {
  color = tag_color(figure.mood)
  if not has_number {
    return disc(pen, color, blank_tag.middle.x, blank_tag.middle.y, blank_tag.radius)
  }

  Pill { middle, reach, radius } = numbered_tag(figure.need)
  (left, top) = (middle.x - reach - radius, middle.y - radius)
  box(pen, color, left, top, 2.0 * (reach + radius), 2.0 * radius, corner: radius)
  label(pen, "white", "{figure.need}", middle.x, middle.y + 1.0, 23.0)
}
