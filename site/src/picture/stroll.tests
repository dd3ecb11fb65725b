import ./crowd { put_to_grass }
import ../helpers/flocks { ladder, numbered }

test "a new sheep walks in from the left, and everyone ends up in place" {
  var stroll = Stroll(put_to_grass(numbered(ladder(2))))
  figures = put_to_grass(numbered(ladder(3)))
  expect stroll.advance(figures, 0.0)[2].at.x < 0.0
  for at, figure in stroll.advance(figures, 2.0) { expect figure.at.distance(figures[at].at) < 0.1 }
}
