// Where a sheep's tag and charm are. She's drawn by these measurements, and the speech bubble and
// the ring keep clear by them. Nothing here draws.
import ./crowd { Figure }
import ./pen { Pill, Point }

// Below this size, a number would only be a smudge, so her tag is blank.
pub const smallest_numbered = 36.0

// These are in hundredths of her length, from her feet, as she faces right.
pub const blank_tag = Pill { middle: Point { x: -10.0, y: -44.0 }, radius: 11.0 }
pub const charm = Pill { middle: Point { x: 38.0, y: -82.0 }, radius: 15.0 }
const digit_width = 14.0

// How far her body rises and falls.
pub const breath = 1.2

// It's a disc for one digit, and grows wider for each further one.
pub fn numbered_tag(need: Int) -> Pill {
  reach = digit_width * F64("{need}".size - 1) / 2.0
  Pill { middle: Point { x: -11.0, y: -42.0 }, reach, radius: 15.0 }
}

// The room that's left round an emblem, in the stage's units.
pub const clearance = 1.0

// Where her tag is on the stage, and her charm if she has one.
pub fn emblems_of(figure: Figure) -> List<Pill> {
  is_blank = figure.size < smallest_numbered
  tag = on_sheep(figure, if is_blank { blank_tag } else { numbered_tag(figure.need) })
  if charm_of(figure) is some(worn) { [tag, worn] } else { [tag] }
}

pub fn charm_of(figure: Figure) -> Pill? {
  if figure.sheep.nature.quirk != :superstitious { return none }
  on_sheep(figure, charm)
}

// The result has room for her to breathe and to pitch, as well as the clearance.
fn on_sheep(figure: Figure, emblem: Pill) -> Pill {
  (scale, sin, cos) = (figure.size / 100.0, figure.tilt.sin(), figure.tilt.cos())
  (x, y) = (emblem.middle.x, emblem.middle.y)
  Pill {
    middle: Point {
      x: figure.at.x + scale * (x * cos - y * sin),
      y: figure.at.y - figure.lift + scale * (x * sin + y * cos),
    },
    reach: scale * emblem.reach,
    radius: scale * (emblem.radius + breath + emblem.reach * sin.abs()) + clearance,
  }
}
