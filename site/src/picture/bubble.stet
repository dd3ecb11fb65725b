// Where the speech bubble goes, so that it covers no sheep's tag or charm. Nothing here draws.
import ./crowd { Figure, stage_width }
import ./ewe { tag_width }
import ./pen { Point, mix }
import ./sprites { smallest_numbered }

// The bubble keeps to the strip between the chalkboard and the tags of the back row.
const strip = 379.0
const half_height = 13.0

// The tail's radius, at its root and at its tip.
const widest = 5.0
const narrowest = 1.5

// The width of the dark edge that sets it off from the fleeces.
pub const outline = 1.0

// A box with round ends, or a disc. `reach` is how far the center of each end is from the middle.
pub data Pill { middle: Point, reach: F64 = 0.0, radius: F64 }

// The space between two pills, which is below zero if they overlap.
fn Pill.gap(self, other: Pill) -> F64 {
  across = max((@middle.x - other.middle.x).abs() - @reach - other.reach, 0.0)
  down = @middle.y - other.middle.y
  (across * across + down * down).sqrt() - @radius - other.radius
}

// The tail is a row of overlapping discs, each given as x, y and radius.
pub data Bubble { body: Pill, tail: List<(F64, F64, F64)> }

pub fn Bubble.new(speaker: Figure, text: Str, crowd: [Figure]) -> Bubble {
  emblems = crowd.flat_map(emblems_of)
  tip = tip_for(speaker, emblems)
  body = body_near(tip.x, 4.3 * F64(text.char_count()), emblems)

  // The tail leans whichever way lets most of it show.
  nearest = tip.x.clamp(body.middle.x - body.reach, body.middle.x + body.reach)
  roots = [0.0, -15.0, 15.0, -30.0, 30.0, -45.0, 45.0].map(
    lean => (nearest + lean).clamp(body.middle.x - body.reach, body.middle.x + body.reach)
  )
  tails = roots.map(x => tail_between(Point { x, y: body.middle.y }, tip, emblems))
  best = tails.min_by(tail => tail.count(it => it.2 < narrowest)) else panic("there are seven")
  Bubble { body, tail: best.filter(it => it.2 > 0.0) }
}

// Her tag, and her charm if she has one, where draw_sheep puts them.
fn emblems_of(figure: Figure) -> List<Pill> {
  tag = if figure.size < smallest_numbered {
    on_sheep(figure, -10.0, -44.0, 0.0, 11.0)
  } else {
    on_sheep(figure, -11.0, -42.0, tag_width(figure.need) / 2.0 - 15.0, 15.0)
  }

  if charm_of(figure) is some(charm) { [tag, charm] } else { [tag] }
}

pub fn charm_of(figure: Figure) -> Pill? {
  if figure.sheep.nature.quirk != :superstitious { return none }
  on_sheep(figure, 38.0, -82.0, 0.0, 15.0)
}

// The figures are in hundredths of her length. The pill has room for her to breathe and to pitch,
// and for the bubble's outline.
fn on_sheep(figure: Figure, x: F64, y: F64, reach: F64, radius: F64) -> Pill {
  (scale, sin, cos) = (figure.size / 100.0, figure.tilt.sin(), figure.tilt.cos())
  Pill {
    middle: Point {
      x: figure.at.x + scale * (x * cos - y * sin),
      y: figure.at.y - figure.lift + scale * (x * sin + y * cos),
    },
    reach: scale * reach,
    radius: scale * (radius + 1.2 + reach * sin.abs()) + outline,
  }
}

// The tail ends at the top of her fleece, or lower if the bubble would hide that. If a neighbour's
// emblem is there, it ends at some other point round her tag.
fn tip_for(speaker: Figure, emblems: [Pill]) -> Point {
  tips = [(0.1, 0.7), (-0.1, 0.7), (-0.3, 0.55), (0.15, 0.5), (-0.35, 0.35), (0.15, 0.3)].map(
    ((across, up)) => Point {
      x: speaker.at.x + across * speaker.size,
      y: min(max(speaker.at.y - up * speaker.size, strip + 2.0 * half_height), speaker.at.y),
    }
  )
  tips.first_where(tip => emblems.all(it => it.gap(Pill { middle: tip, radius: 0.5 }) > 0.0))
    else tips[0]
}

// The bubble slides along the strip to get clear of the charms. Only leaping sheep can take up the
// rest of it, and for that moment it rises over the chalkboard.
fn body_near(x: F64, reach: F64, emblems: [Pill]) -> Pill {
  margin = reach + half_height + 4.0
  in_strip = emblems.filter(it => (it.middle.y - strip).abs() < half_height + it.radius)
  for step in 0..160 {
    slide = F64((step + 1) / 2) * (if step % 2 == 0 { -12.0 } else { 12.0 })
    middle = Point { x: (x + slide).clamp(margin, stage_width - margin), y: strip }
    body = Pill { middle, reach, radius: half_height }
    if in_strip.all(it => it.gap(body) >= 0.0) { return body }
  }

  Pill { middle: Point { x: margin, y: 300.0 }, reach, radius: half_height }
}

// It tapers to the tip, and narrows to squeeze past an emblem. A disc that's right over one gets a
// radius below zero, so the tail seems to pass behind it.
fn tail_between(root: Point, tip: Point, emblems: [Pill]) -> List<(F64, F64, F64)> {
  length = root.distance(tip)
  near = emblems.filter(it => {
    off_line = (tip.x - root.x) * (it.middle.y - root.y) - (tip.y - root.y) * (it.middle.x - root.x)
    off_line.abs() <= length * (it.reach + it.radius + widest)
  })

  discs = (length / 1.5).to_int_clamped(1, 999)
  List.filled_by(discs + 1, disc => {
    part = F64(disc) / F64(discs)
    point = Pill { middle: root.toward(tip, part), radius: 0.0 }
    var radius = mix(widest, narrowest, part)
    for emblem in near { radius = min(radius, emblem.gap(point)) }
    (point.middle.x, point.middle.y, radius)
  })
}
