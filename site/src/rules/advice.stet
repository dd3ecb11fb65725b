// What a deal would do, and what the sheepdog would do, before the player commits to either.
import ./farm { Deal, Farm }
import ./night { Bedroom, Night }
import ./run { Run }
import ./street { House }

// The night that would follow a deal, whether or not the player can afford it yet. It's none if the
// deal is refused for another reason.
pub fn night_after(farm: Farm, deal: Deal) -> Night? {
  var trial = farm.with_credit()
  trial.make(deal) catch _ { return none }
  trial.tonight()
}

// The clients who sleep on one night and not on the other.
pub fn woken(before: Night, after: Night) -> List<House> {
  before.bedrooms
    .filter(it => it.run.is_asleep() and after.bedroom(it.house)?.run.is_asleep() == false)
    .map(it => it.house)
}

// The clients who would have lain awake, and now sleep.
pub fn settled(before: Night, after: Night) -> List<House> { woken(after, before) }

// What a deal does to one client's count, and to sleep along the whole street.
pub data Forecast { from: Int, to: Int, settles_client: Bool, others_settled: Int, woken: Int }

// It's none if the house hasn't signed on.
pub fn Forecast.of(house: House, before: Night, after: Night) -> Forecast? {
  settles = settled(before, after)
  Forecast {
    from: (try before.bedroom(house)).run.tally.count,
    to: (try after.bedroom(house)).run.tally.count,
    settles_client: settles.has(house),
    others_settled: settles.count(it => it != house),
    woken: woken(before, after).size,
  }
}

pub type Tone = better | same | worse

// Sleep matters more than the count, which can rise because a neighbour has woken, or fall because
// one has settled.
pub fn Forecast.tone(self) -> Tone {
  if @woken > 0 { return :worse }
  if @settles_client or @others_settled > 0 or @to > @from { return :better }
  if @to < @from { :worse } else { :same }
}

// The dog tries the whole pasture in a bedroom, and fetches just the sheep that would jump there.
// He fetches none unless the count would rise.
pub fn worth_fetching(farm: Farm, bedroom: Bedroom) -> List<Int> {
  candidates = farm.flock.filter(it => it.bedroom is none or it.bedroom == bedroom.house)
  trial = Run(candidates, bedroom.run.height, bedroom.run.goal)
  if trial.tally.count <= bedroom.run.tally.count { return [] }
  trial.tally.jumpers.filter(it => it.bedroom is none).map(it => it.id)
}
