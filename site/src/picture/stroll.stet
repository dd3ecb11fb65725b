// Sheep walk to their places, and new ones come in from the left, so that a deal can be seen.
import ./crowd { Figure }
import ./pen { Point }

// How much of the way a sheep has left to go after one second.
const lag = 0.004

pub type Stroll { places: Map<Int, Point> }

// Starts with every sheep in her place.
pub fn Stroll.new(figures: [Figure]) -> Stroll {
  Stroll { places: Map.of(figures, it => (it.sheep.id, it.at)) }
}

// Returns the figures as they stand once `seconds` more have passed.
pub fn Stroll.advance(edit self, figures: [Figure], seconds: F64) -> List<Figure> {
  claim result.size == figures.size
  claim every at, figure in figures { result[at].shows_same_as(figure) }

  walking = figures.map(figure => {
    before = @places.get(figure.sheep.id) else Point { ..figure.at, x: -figure.size }
    at = before.toward(figure.at, 1.0 - lag.pow(seconds))
    remaining = at.distance(figure.at)
    Figure { ..figure, at, stride: min(remaining / 30.0, 0.6) * (remaining / 9.0).sin() }
  })

  self = Stroll(walking)
  walking
}
