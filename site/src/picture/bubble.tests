import ./crowd { lined_up }
import ./flight { in_flight }
import ../helpers/flocks { numbered, plain, superstitious }
import ../rules/run { Run }
import ../rules/timing { end_of_run }

const longest_excuse = "Not after a black one!"

fn expect_clear(bubble: Bubble, crowd: [Figure]) {
  body = bubble.body
  expect 0.0 < body.middle.x - body.reach - body.radius
  expect body.middle.x + body.reach + body.radius < stage_width
  parts = [body] + bubble.tail
  emblems = crowd.flat_map(emblems_of)

  // A disc that just touches an emblem may be over by a rounding error.
  expect parts.all(part => emblems.all(it => it.gap(part) > -1e-9))
}

test "in any crowd, the bubble is clear of the emblems and the chalkboard, and points to her" {
  set_time_limit(120s)
  charm_every = each(1, 3, 1000)
  for size in List.filled_by(40, at => at + 1) + [55, 70, 100, 150, 200, 240, 400, 700, 999] {
    natures = List.filled_by(size, at => {
      if (at + 1) % charm_every == 0 { superstitious(at + 1) } else { plain(at + 1) }
    })

    crowd = lined_up(Run(numbered(natures), 200, 8))
    for at in 0..size by 1 + size / 14 {
      speaker = crowd[at]
      bubble = Bubble(speaker, if at % 2 == 0 { longest_excuse } else { "After you…" }, crowd)
      expect_clear(bubble, crowd)
      expect bubble.body.middle.y - bubble.body.radius - outline >= 364.0

      // The tail comes out from under the body, and ends on her.
      tip = bubble.tail.last()?.middle else panic("there's no tail")
      expect tip.y > bubble.body.middle.y + bubble.body.radius + 3.0
      expect tip.distance(speaker.middle()) < 0.5 * speaker.size + 2.0
    }
  }
}

test "the bubble keeps clear of the last jumpers, who are still in the air as the run stalls" {
  (jumps, rails) = (each(1, 12, 40, 300), each(1, 5))
  run = Run(numbered(List.filled(jumps, superstitious(0)) + [superstitious(999)]), 100, 375)
  for later in 0..1000 by 50 {
    crowd = in_flight(lined_up(run), run, rails, end_of_run(jumps) + later)
    expect_clear(Bubble(crowd[jumps], longest_excuse, crowd), crowd)
  }
}
