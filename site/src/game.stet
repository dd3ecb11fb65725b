// The state of the page.
import storage

import ./rules/farm { Farm }

var first_seed = u32(Random.below(1_000_000_000))

live saved = storage.slot("farm", Farm(@first_seed))

pub live farm = @saved.value
pub live night = @farm.tonight()
pub live bedroom = @night.bedrooms[0]
