// Puts the whole picture together.
import ./bed { draw_bed, draw_lamp, draw_thought }
import ./crowd { Figure, stage_height, stage_width }
import ./ewe { draw_sheep }
import ./flight { in_flight }
import ./lane { Occupant, draw_house, draw_lane }
import ./marks { draw_ring, draw_speech }
import ./pen { Pen, box }
import ./room { ceiling, draw_fence, draw_pasture, draw_room }
import ../rules/night { Bedroom, Night }
import ../rules/street { House, News }
import ../rules/timing { Progress }
import ../words

// All that one frame shows. With no bedroom, it's the pasture, and with no `elapsed`, it's before
// lights out. `seconds` only drives the breathing and the twinkling.
pub data Scene {
  night: read Night,
  news: News,
  bedroom: read Bedroom?,
  figures: [Figure],
  picked: Int?,
  elapsed: Int?,
  seconds: F64,
}

pub fn draw_stage(pen: Pen, scene: Scene) {
  draw_lane(pen, scene.news, scene.seconds)
  for house in House.all { draw_house(pen, house, scene.occupant(house), scene.seconds) }

  bedroom = scene.bedroom else {
    draw_pasture(pen)
    draw_flock(pen, scene.figures, scene.seconds)
    return draw_picked(pen, scene)
  }

  draw_room(pen, bedroom.house, scene.news)
  if scene.elapsed is some(elapsed) {
    draw_night(pen, scene, bedroom, elapsed)
  } else {
    draw_evening(pen, scene, bedroom)
  }
}

fn Scene.occupant(self, house: House) -> Occupant {
  bedroom = @night.bedroom(house) else return :stranger
  elapsed = @elapsed else return :awake
  if Progress(bedroom.run, elapsed).state == :asleep { :asleep } else { :awake }
}

fn draw_evening(pen: Pen, scene: Scene, bedroom: Bedroom) {
  draw_lamp(pen, true)
  draw_bed(pen, bedroom.house, 0.0, scene.seconds)
  draw_thought(pen, "{bedroom.run.goal}", "should do it")
  draw_fence(pen, bedroom.rails)
  draw_flock(pen, scene.figures, scene.seconds)
  draw_picked(pen, scene)
  draw_closest(pen, scene, bedroom)
}

fn draw_night(pen: Pen, scene: Scene, bedroom: Bedroom, elapsed: Int) {
  goal = bedroom.run.goal
  progress = Progress(bedroom.run, elapsed)

  // A stall jolts the client wide awake, and the lamp goes back on.
  has_stalled = progress.state == :awake
  draw_bed(
    pen,
    bedroom.house,
    if has_stalled { 0.0 } else { F64(progress.count) / F64(goal) },
    scene.seconds,
  )
  darkness = if has_stalled { 0.1 } else { min(F64(elapsed) / 1000.0, 0.36) }
  box(pen, "rgb(8 10 44 / {darkness})", 0.0, ceiling, stage_width, stage_height - ceiling)
  draw_lamp(pen, has_stalled)
  draw_thought(pen, "{progress.count}{if has_stalled { "?" } else { "" }}", "of {goal}")
  draw_fence(pen, bedroom.rails)
  draw_flock(pen, in_flight(scene.figures, bedroom.run, bedroom.rails, elapsed), scene.seconds)
  if has_stalled { draw_closest(pen, scene, bedroom) }
}

fn draw_flock(pen: Pen, figures: [Figure], seconds: F64) {
  for figure in figures.sorted_by(it => it.at.y + it.lift) { draw_sheep(pen, figure, seconds) }
}

fn draw_picked(pen: Pen, scene: Scene) {
  draw_ring(pen, scene.figures.first_where(it => it.sheep.id == scene.picked) else return)
}

fn draw_closest(pen: Pen, scene: Scene, bedroom: Bedroom) {
  closest = scene.figures.first_where(it => it.mood == :closest) else return
  draw_speech(pen, closest, words.excuse(closest.sheep, bedroom.run))
}
