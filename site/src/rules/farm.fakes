// Builds any farm that a test needs. Only this module may set a farm's fields, so these can't go in
// helpers/ with the others.
import ../helpers/flocks { housed, numbered }

// A farm partway through a game, with a client for each group of sheep.
pub fn farm_with(groups: [List<Nature>], fences: Fences, coins: Size = 100) -> Farm {
  require groups.size <= fences.size

  flock = housed(groups)
  Farm { ..Farm(1), flock, fences, coins, next_id: flock.size }
}

// A farm whose sheep are all in the pasture.
pub fn at_grass(natures: [Nature], fences: Fences) -> Farm {
  Farm { ..Farm(1), flock: numbered(natures), fences, coins: 100, next_id: natures.size }
}

pub fn stocked(farm: Farm, market: List<Lot>) -> Farm { Farm { ..farm, market } }

pub fn with_news(farm: Farm, news: News) -> Farm { Farm { ..farm, news } }

pub fn on_night(farm: Farm, night: Int) -> Farm {
  require night >= 1

  Farm { ..farm, night }
}
