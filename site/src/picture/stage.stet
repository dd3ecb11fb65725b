// Puts the whole picture together.
import ./bed { draw_bed, draw_lamp, draw_thought }
import ./chalkboard { draw_chalkboard }
import ./crowd { Figure, stage_height, stage_width }
import ./flight { in_flight }
import ./lane { Occupant, draw_house, draw_lane }
import ./marks { draw_ring, draw_speech }
import ./pen { Pen, box }
import ./room { ceiling, draw_fence, draw_pasture, draw_room }
import ./sprites { Sprites }
import ../rules/night { Bedroom, Night }
import ../rules/run { Run }
import ../rules/stall { cause_of }
import ../rules/street { House, News }
import ../rules/timing { Progress }
import ../words

// All that one frame shows. With no bedroom, it's the pasture, and with no `elapsed`, it's before
// lights out. `seconds` only drives the breathing and the twinkling.
pub data Scene {
  night: read Night,
  news: News,
  bedroom: read Bedroom?,
  figures: [Figure],
  picked: Int?,
  elapsed: Int?,
  seconds: F64,
}

// What's on the client's mind: the goal by day, and at night the count so far.
spec fn is_thought(large: Str, small: Str, run: Run, elapsed: Int?) -> Bool {
  now = elapsed else return large == "{run.goal}"
  progress = Progress(run, now)
  large == "{progress.count}{if progress.state == :awake { "?" } else { "" }}"
    and small == "of {run.goal}"
}

pub fn draw_stage(pen: Pen, scene: Scene, edit sprites: Sprites) {
  // Every sheep in the scene is drawn, and there are no more drawings than sheep.
  claim every figure in scene.figures {
    any Sprites.draw(figure: drawn) returned _ { drawn.sheep == figure.sheep }
  }

  claim Sprites.draw.calls.size == scene.figures.size

  claim (draw_thought called) == (scene.bedroom is not none)
  claim before draw_thought(_, large, small) {
    scene.bedroom is some(bedroom) and is_thought(large, small, bedroom.run, scene.elapsed)
  }

  // Only the sheep who was lined up as the closest speaks, and she gives her own excuse.
  claim before draw_speech(_, speaker, text, _) {
    scene.bedroom is some(bedroom)
      and text == words.excuse(speaker.sheep, bedroom.run)
      and any figure in scene.figures { figure.sheep == speaker.sheep and figure.mood == :closest }
  }

  // She does speak, whenever her tag shows.
  claim if scene.bedroom is not none and scene.figures_now().any(it => it.mood == :closest) {
    draw_speech called
  }

  // The chalkboard's caption is for the bedroom that's on the stage.
  claim (draw_chalkboard called) == (scene.bedroom is not none)
  claim before draw_chalkboard(caption: caption) {
    scene.bedroom is some(bedroom) and caption == words.caption(cause_of(bedroom.run))
  }

  // All six houses are drawn, once each, and as a stranger's just until its client signs on.
  claim every house in House.all { draw_house(house: house) called }
  claim draw_house.calls.size == 6
  claim before draw_house(_, house, occupant, _) {
    (occupant == :stranger) == (scene.night.bedroom(house) is none)
  }

  // A house is dark and snoring just when its client is shown asleep.
  claim before draw_house(_, house, occupant, _) {
    (occupant == :asleep)
      == (scene.night.bedroom(house) is some(bedroom)
        and scene.elapsed is some(elapsed)
        and Progress(bedroom.run, elapsed).state == :asleep)
  }

  draw_lane(pen, scene.news, scene.seconds)
  for house in House.all { draw_house(pen, house, scene.occupant(house), scene.seconds) }
  if scene.bedroom is some(bedroom) { draw_bedroom(pen, scene, bedroom) } else { draw_pasture(pen) }

  figures = scene.figures_now().sorted_by(it => it.at.y + it.lift)
  prove every figure in scene.figures {
    any drawn in figures { drawn.sheep == figure.sheep }
  }

  for at, figure in figures {
    invariant every done in figures[..at] {
      any Sprites.draw(figure: drawn) returned _ { drawn.sheep == done.sheep }
    }

    sprites.draw(pen, figure, scene.seconds)
  }

  for figure in figures {
    if figure.sheep.id == scene.picked { draw_ring(pen, figure) }
  }

  closest = figures.first_where(it => it.mood == :closest) else return
  draw_speech(pen, closest, words.excuse(closest.sheep, scene.bedroom?.run else return), figures)
}

fn Scene.occupant(self, house: House) -> Occupant {
  bedroom = @night.bedroom(house) else return :stranger
  elapsed = @elapsed else return :awake
  if Progress(bedroom.run, elapsed).state == :asleep { :asleep } else { :awake }
}

fn Scene.figures_now(self) -> List<Figure> {
  if @bedroom is some(bedroom) and @elapsed is some(elapsed) {
    in_flight(@figures, bedroom.run, bedroom.rails, elapsed)
  } else {
    @figures.list()
  }
}

fn draw_bedroom(pen: Pen, scene: Scene, bedroom: Bedroom) {
  draw_room(pen, bedroom.house, scene.news)
  draw_chalkboard(pen, scene.figures, bedroom.run.goal, words.caption(cause_of(bedroom.run)))
  if scene.elapsed is some(elapsed) {
    draw_counting(pen, bedroom, elapsed, scene.seconds)
  } else {
    draw_lamp(pen, true)
    draw_bed(pen, bedroom.house, 0.0, scene.seconds)
    draw_thought(pen, "{bedroom.run.goal}", "should do it")
  }

  draw_fence(pen, bedroom.rails)
}

fn draw_counting(pen: Pen, bedroom: Bedroom, elapsed: Int, seconds: F64) {
  goal = bedroom.run.goal
  progress = Progress(bedroom.run, elapsed)

  // A stall jolts the client wide awake, and the lamp goes back on.
  has_stalled = progress.state == :awake
  drowsiness = if has_stalled { 0.0 } else { F64(progress.count) / F64(goal) }
  darkness = if has_stalled { 0.1 } else { min(F64(elapsed) / 1000.0, 0.36) }
  draw_bed(pen, bedroom.house, drowsiness, seconds)
  box(pen, "rgb(8 10 44 / {darkness})", 0.0, ceiling, stage_width, stage_height - ceiling)
  draw_lamp(pen, has_stalled)
  draw_thought(pen, "{progress.count}{if has_stalled { "?" } else { "" }}", "of {goal}")
}
