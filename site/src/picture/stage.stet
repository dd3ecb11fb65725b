// Puts the whole picture together.
import ./crowd { lined_up }
import ./ewe { draw_sheep }
import ./pen { Pen }
import ./room { draw_fence, draw_room }
import ../rules/night { Bedroom }
import ../rules/street { News }

pub fn draw_stage(pen: Pen, bedroom: Bedroom, news: News, seconds: F64) {
  draw_room(pen, bedroom.house, news)
  draw_fence(pen, bedroom.rails)
  for figure in lined_up(bedroom.run).sorted_by(it => it.at.y) { draw_sheep(pen, figure, seconds) }
}
