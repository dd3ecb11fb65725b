// Puts the whole picture together.
import ./crowd { Figure }
import ./ewe { draw_sheep }
import ./lane { Occupant, draw_house, draw_lane }
import ./pen { Pen }
import ./room { draw_fence, draw_pasture, draw_room }
import ../rules/night { Bedroom, Night }
import ../rules/street { House, News }

// All that one frame shows. With no bedroom, it's the pasture.
pub data Scene {
  night: read Night,
  news: News,
  bedroom: read Bedroom?,
  figures: [Figure],
  seconds: F64,
}

pub fn draw_stage(pen: Pen, scene: Scene) {
  draw_lane(pen, scene.news, scene.seconds)
  for house in House.all { draw_house(pen, house, scene.occupant(house), scene.seconds) }

  if scene.bedroom is some(bedroom) {
    draw_room(pen, bedroom.house, scene.news)
    draw_fence(pen, bedroom.rails)
  } else {
    draw_pasture(pen)
  }

  for figure in scene.figures.sorted_by(it => it.at.y) { draw_sheep(pen, figure, scene.seconds) }
}

fn Scene.occupant(self, house: House) -> Occupant {
  if @night.bedroom(house) is none { :stranger } else { :awake }
}
