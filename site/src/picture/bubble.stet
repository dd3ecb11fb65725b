// Where the speech bubble goes, so that it covers no sheep's tag or charm. Nothing here draws.
import ./crowd { Figure, stage_width }
import ./emblems { clearance, emblems_of }
import ./pen { Pill, Point, mix }

// The bubble keeps to the strip between the chalkboard and the tags of the back row.
const strip = 379.0
const half_height = 13.0

// The tail's radius, at its root and at its tip.
const widest = 5.0
const narrowest = 1.5

// The width of the dark edge that sets it off from the fleeces. It just fills the room that's left
// round each emblem.
pub const outline = clearance

// The size of the lettering, and the room that's allowed for each letter of that size.
pub const letter_size = 14.0
const letter_width = 8.6

// The tail is a row of overlapping discs.
pub data Bubble { body: Pill, tail: List<Pill> }

pub fn Bubble.new(speaker: Figure, text: Str, crowd: [Figure]) -> Bubble {
  emblems = crowd.flat_map(emblems_of)
  tip = tip_for(speaker, emblems)
  body = body_near(tip.x, letter_width * F64(text.char_count()) / 2.0, emblems)

  // The tail leans whichever way lets most of it show.
  nearest = tip.x.clamp(body.middle.x - body.reach, body.middle.x + body.reach)
  roots = [0.0, -15.0, 15.0, -30.0, 30.0, -45.0, 45.0].map(
    lean => (nearest + lean).clamp(body.middle.x - body.reach, body.middle.x + body.reach)
  )
  tails = roots.map(x => tail_between(Point { x, y: body.middle.y }, tip, emblems))
  best = tails.min_by(tail => tail.count(it => it.radius < narrowest)) else panic("there are seven")
  Bubble { body, tail: best.filter(it => it.radius > 0.0) }
}

// The tail ends at the top of her fleece, or lower if the bubble would hide that. If a neighbour's
// emblem is there, it ends at some other point round her tag.
fn tip_for(speaker: Figure, emblems: [Pill]) -> Point {
  tips = [(0.1, 0.7), (-0.1, 0.7), (-0.3, 0.55), (0.15, 0.5), (-0.35, 0.35), (0.15, 0.3)].map(
    ((across, up)) => Point {
      x: speaker.at.x + across * speaker.size,
      y: min(max(speaker.at.y - up * speaker.size, strip + 2.0 * half_height), speaker.at.y),
    }
  )
  tips.first_where(tip => emblems.all(it => it.gap(Pill { middle: tip, radius: 0.5 }) > 0.0))
    else tips[0]
}

// The bubble slides along the strip to get clear of the charms. Only leaping sheep can take up the
// rest of it, and for that moment it rises over the chalkboard.
fn body_near(x: F64, reach: F64, emblems: [Pill]) -> Pill {
  margin = reach + half_height + 4.0
  in_strip = emblems.filter(it => (it.middle.y - strip).abs() < half_height + it.radius)
  for step in 0..160 {
    slide = F64((step + 1) / 2) * (if step % 2 == 0 { -12.0 } else { 12.0 })
    middle = Point { x: (x + slide).clamp(margin, stage_width - margin), y: strip }
    body = Pill { middle, reach, radius: half_height }
    if in_strip.all(it => it.gap(body) >= 0.0) { return body }
  }

  Pill { middle: Point { x: margin, y: 300.0 }, reach, radius: half_height }
}

// It tapers to the tip, and narrows to squeeze past an emblem. A disc that's right over one gets a
// radius below zero, so the tail seems to pass behind it.
fn tail_between(root: Point, tip: Point, emblems: [Pill]) -> List<Pill> {
  length = root.distance(tip)
  near = emblems.filter(it => {
    off_line = (tip.x - root.x) * (it.middle.y - root.y) - (tip.y - root.y) * (it.middle.x - root.x)
    off_line.abs() <= length * (it.reach + it.radius + widest)
  })

  discs = (length / 1.5).to_int_clamped(1, 999)
  List.filled_by(discs + 1, disc => {
    part = F64(disc) / F64(discs)
    point = Pill { middle: root.toward(tip, part), radius: 0.0 }
    var radius = mix(widest, narrowest, part)
    for emblem in near { radius = min(radius, emblem.gap(point)) }
    Pill { ..point, radius }
  })
}
