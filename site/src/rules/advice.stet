// What a deal would do, and what the sheepdog would do, before the player commits to either.
import ./farm { Deal, Farm }
import ./night { Bedroom, Night }
import ./run { Run }
import ./street { House }

// The night that would follow a deal, whether or not the player can afford it yet. It's none if the
// deal is refused for another reason.
pub fn night_after(farm: Farm, deal: Deal) -> Night? {
  (try after_deal(farm.with_credit(), deal)).tonight()
}

fn after_deal(take farm: Farm, deal: Deal) -> Farm? {
  farm.make(deal) catch _ { return none }
  farm
}

// The night that's foreseen for a deal is the one that follows it.
pub proof fn forecasts_come_true(farm: Farm, deal: Deal) {
  claim if after_deal(farm, deal) is some(dealt) and night_after(farm, deal) is some(night) {
    night == dealt.tonight()
  }

  // Every deal that goes through has a forecast, unless it may cost more than the credit.
  claim if after_deal(farm, deal) is not none and farm.coins <= 1_000_000 {
    night_after(farm, deal) is not none
  }
}

// The clients who sleep on one night and not on the other.
pub fn woken(before: Night, after: Night) -> List<House> {
  before.bedrooms
    .filter(it => it.run.is_asleep() and after.bedroom(it.house)?.run.is_asleep() == false)
    .map(it => it.house)
}

// The clients who would have lain awake, and now sleep.
fn settled(before: Night, after: Night) -> List<House> { woken(after, before) }

// What a deal does to one client's count, and to sleep and the fees along the whole street.
pub data Forecast {
  house: House,
  from: Int,
  to: Int,
  settles_client: Bool,
  others_settled: Int,
  woken: Int,
  fees_from: Int,
  fees_to: Int,
}

// Both nights have the same clients, from the first house along.
fn are_of_one_street(before: Night, after: Night) -> Bool {
  before.bedrooms.size == after.bedrooms.size and every at, bedroom in before.bedrooms {
    Int(bedroom.house) == at and Int(after.bedrooms[at].house) == at
  }
}

spec fn sleeps(night: Night, at: Int) -> Bool {
  night.bedrooms.get(at) is some(bedroom) and bedroom.run.tally.jumpers.size >= bedroom.run.goal
}

// It's none if the house hasn't signed on.
pub fn Forecast.of(house: House, before: Night, after: Night) -> Forecast? {
  require are_of_one_street(before, after)
  spec here = Int(house)
  spec places = range_list(0, before.bedrooms.size)

  claim (result is none) == (here >= before.bedrooms.size)
  claim if result is some(forecast) {
    forecast.from == before.bedrooms[here].run.tally.jumpers.size
      and forecast.to == after.bedrooms[here].run.tally.jumpers.size
      and forecast.settles_client == (not sleeps(before, here) and sleeps(after, here))
  }

  claim if result is some(forecast) {
    forecast.others_settled
        == places.count(at => at != here and not sleeps(before, at) and sleeps(after, at))
      and forecast.woken == places.count(at => sleeps(before, at) and not sleeps(after, at))
  }

  claim if result is some(forecast) {
    forecast.house == house
      and forecast.fees_from == before.takings()
      and forecast.fees_to == after.takings()
  }

  settles = settled(before, after)
  Forecast {
    house,
    from: (try before.bedroom(house)).run.tally.count,
    to: (try after.bedroom(house)).run.tally.count,
    settles_client: settles.has(house),
    others_settled: settles.count(it => it != house),
    woken: woken(before, after).size,
    fees_from: before.takings(),
    fees_to: after.takings(),
  }
}

// A round-up is forecast for the first wakeful client. One that's worth making always has such a
// client, since there's nothing to gain once all of them sleep.
pub fn Forecast.of_round_up(before: Night, after: Night) -> Forecast? {
  require are_of_one_street(before, after)

  Forecast.of((try before.first_awake()).house, before, after)
}

pub fn Forecast.all_settled(self) -> Int {
  @others_settled + (if @settles_client { 1 } else { 0 })
}

// What makes a round-up worth making: higher fees, or else a higher count.
pub type Gain = fees | count

pub fn Forecast.gain(self) -> Gain {
  if @fees_to == @fees_from { :count } else { :fees }
}

pub type Tone = better | same | worse

// Sleep matters more than the count, which can rise because a neighbour has woken, or fall because
// one has settled.
pub fn Forecast.tone(self) -> Tone {
  claim if @woken > 0 { result == :worse }

  if @woken > 0 { return :worse }
  if @all_settled() > 0 or @to > @from { return :better }
  if @to < @from { :worse } else { :same }
}

// The dog tries the whole pasture in a bedroom, and fetches just the sheep that would jump there.
// He fetches none unless the count would rise.
pub fn worth_fetching(farm: Farm, bedroom: Bedroom) -> List<Int> {
  candidates = farm.flock.filter(it => it.bedroom is none or it.bedroom == bedroom.house)
  trial = Run(candidates, bedroom.run.height, bedroom.run.goal)
  if trial.tally.count <= bedroom.run.tally.count { return [] }
  trial.tally.jumpers.filter(it => it.bedroom is none).map(it => it.id)
}
