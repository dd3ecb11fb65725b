// What the player is looking at: the place on the stage, and the sheep on the card.
import ../game
import ../picture/crowd
import ../rules/sheep { Sheep }
import ../rules/street { House, lowest_height }

// The house that the player last chose to look at, or none for the pasture.
var chosen: House? = House.baker

pub live bedroom = game.night.look_into(@chosen)
pub live shown = @bedroom?.house
pub live height = @bedroom?.run.height else lowest_height

pub live figures = if @bedroom is some(bedroom) {
  crowd.lined_up(bedroom.run)
} else {
  crowd.put_to_grass(game.grazing)
}

var picked: Int? = none

// The sheep on the card: the one that's picked while she's on the stage, or else the closest.
pub live featured: Sheep? = if @figures.first_where(it => it.sheep.id == @picked) is some(figure) {
  figure.sheep
} else {
  @bedroom?.run.closest()
}

pub fn show(place: House?) { @chosen = place }

pub fn pick(id: Int?) { @picked = id }
