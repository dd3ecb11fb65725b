// Moves a bedroom's sheep over the fence as the night plays.
import math { pi }

import ./crowd { Figure, Grid, beyond_fence }
import ./pen { Point, mix, scatter }
import ./room { along_fence }
import ../rules/run { Run }
import ../rules/timing { count_at, end_of_run, jump_time }

// A jumper is at the top of her leap at her jump's time. These are in milliseconds either side.
const half_leap = 330.0
const trot = 600.0

// Even a sheep from a crowd of hundreds is drawn this large in the air, so that she can be seen.
const least_leaper = 50.0
const least_lander = 26.0

// Takes the sheep as they were lined up, and returns them as they are at this moment.
pub fn in_flight(lined_up: [Figure], run: Run, rails: Int, elapsed: Int) -> List<Figure> {
  spec jumpers = run.tally.jumpers

  // They're the same sheep, with the same numbers. A tag may be withheld, but it never lies.
  claim result.size == lined_up.size
  claim every at, figure in lined_up {
    result[at].sheep == figure.sheep
      and result[at].need == figure.need
      and (result[at].mood == figure.mood or result[at].mood == :resting)
  }

  // A sheep who won't jump never leaves her place, and shows why once the run is over.
  claim every at, figure in lined_up {
    if not jumpers.any(it => it.id == figure.sheep.id) {
      identical(result[at].at, figure.at)
        and result[at].mood
          == (if elapsed >= end_of_run(jumpers.size) { figure.mood } else { :resting })
    }
  }

  // A jumper's leap is timed by her own turn in the run.
  claim before on_the_way(from, _, _, since_jump) {
    any turn, jumper in jumpers {
      jumper.id == from.sheep.id and identical(since_jump, F64(elapsed - jump_time(turn)))
    }
  }

  var turns = Map<Int, Int>()
  for turn, jumper in run.tally.jumpers {
    invariant every id, found in turns { 0 <= found < turn and jumpers[found].id == id }

    turns[jumper.id] = turn
  }

  count = count_at(elapsed, run.tally.count)
  is_over = elapsed >= end_of_run(run.tally.count)
  beds = Grid(beyond_fence, run.tally.count)
  lined_up.map(figure => {
    // The tags give nothing away until each sheep has gone, or the run is over.
    undecided = Figure { ..figure, mood: :resting }
    turn = turns.get(figure.sheep.id) else return if is_over { figure } else { undecided }
    landed = Figure {
      ..figure,
      at: beds.place(turn),
      size: min(max(beds.size, least_lander), figure.size),
    }

    from = if turn < count { figure } else { undecided }
    on_the_way(from, landed, rails, F64(elapsed - jump_time(turn)))
  })
}

fn on_the_way(from: Figure, to: Figure, rails: Int, since_jump: F64) -> Figure {
  if since_jump <= -half_leap - trot { return from }
  if since_jump >= half_leap + trot { return to }

  lane = 0.15 + 0.7 * scatter(from.sheep.id)
  crossing = along_fence(lane)
  takeoff = Figure {
    ..from,
    at: Point { ..crossing, x: crossing.x - 105.0 },
    size: max(from.size, least_leaper),
  }

  landing = Figure { ..takeoff, at: Point { ..crossing, x: crossing.x + 105.0 } }
  if since_jump < -half_leap {
    return trotting(from, takeoff, 1.0 + (since_jump + half_leap) / trot)
  }

  if since_jump > half_leap {
    return trotting(landing, to, (since_jump - half_leap) / trot)
  }

  part = (since_jump + half_leap) / (2.0 * half_leap)
  Figure {
    ..takeoff,
    at: takeoff.at.toward(landing.at, part),
    lift: (104.0 + 13.0 * F64(rails)) * 4.0 * part * (1.0 - part),
    tilt: part - 0.5,
    stride: (pi * part).sin(),
  }
}

fn trotting(from: Figure, to: Figure, part: F64) -> Figure {
  step = (3.0 * pi * part).sin()
  Figure {
    ..from,
    at: from.at.toward(to.at, part),
    size: mix(from.size, to.size, part),
    lift: 5.0 * step.abs(),
    stride: 0.5 * step,
  }
}
