// The state of the page.
import storage

import ./picture/crowd
import ./rules/farm { Farm }
import ./rules/street { House }

var first_seed = u32(Random.below(1_000_000_000))

live saved = storage.slot("farm", Farm(@first_seed))

pub live farm = @saved.value
pub live night = @farm.tonight()
pub live grazing = @farm.flock.filter(it => it.bedroom is none)

// The house that the player last chose to look at, or none for the pasture.
var chosen: House? = House.baker

// Another tab can start a new game, in which that house hasn't signed on.
pub live bedroom = @chosen.map(house => @night.bedroom(house) else @night.bedrooms[0])
pub live shown = @bedroom?.house

pub live figures = if @bedroom is some(bedroom) {
  crowd.lined_up(bedroom.run)
} else {
  crowd.put_to_grass(@grazing)
}

pub fn show(place: House?) { @chosen = place }
