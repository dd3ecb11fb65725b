import random

import ./farm { farm_with }
import ./market { Scale }
import ../helpers/farms { scattered_farm }
import ../helpers/flocks { black, ids, ladder, leaders, plain, superstitious }
import ../helpers/plain_player { played_until }

test "a deal can be tried out before it can be afforded" {
  farm = farm_with([ladder(8)[1..].list()], [1], coins: 0)
  expect night_after(farm, :buy(:leader, House.baker))?.takings() == 45
  expect night_after(farm, :lower_fence(:baker)) is none
}

test "selling a leader wakes her client and the neighbours, up to one with sheep to spare" {
  farm = farm_with([ladder(8), ladder(16), ladder(38)], [1, 1, 1])
  after = night_after(farm, :sell([0])) else panic("a sale is never refused")
  expect woken(farm.tonight(), after) == [House.baker, House.student]
  expect woken(after, farm.tonight()).is_empty()
}

test "the dog fetches only from the pasture, and only sheep that will jump" {
  var farm = farm_with([ladder(12), leaders(3)], [1, 1])
  farm.make(:move([2, 3, 11], none))
  expect worth_fetching(farm, farm.tonight().bedrooms[0]) == [2, 3]
}

test "a black sheep in the pasture can hide one who would help alone" {
  spooked = [1, 2].map(it => superstitious(it))
  var farm = farm_with([[black(1), plain(3), plain(0)] + spooked], [1])
  farm.make(:move([0, 1], none))
  expect worth_fetching(farm, farm.tonight().bedrooms[0]).is_empty()

  farm.make(:sell([0]))
  expect worth_fetching(farm, farm.tonight().bedrooms[0]) == [1]
}

// A farm whose one bedroom and pasture hold a day's market between them.
fn mixed_farm(seed: u32, scale: Scale) -> Farm {
  var rng = random.new(seed)
  var farm = farm_with([[], market.stock(edit rng, scale).flat_map(lot => lot.sheep)], [1, 1])
  var strays = List<Int>()
  for member in farm.flock {
    if rng.chance(0.5) { strays.push(member.id) }
  }

  farm.make(:move(strays, none)) catch _ { panic("the pasture is always open") }
  farm
}

test "whatever the dog fetches jumps, and raises the count" (seed: u32) {
  var farm = mixed_farm(seed, 16)
  before = farm.tonight().bedrooms[1]
  fetched = worth_fetching(farm, before)
  farm.make(:move(fetched, House.student))
  after = farm.tonight().bedrooms[1].run.tally
  expect fetched.is_empty() or after.count > before.run.tally.count
  expect fetched.all(id => ids(after.jumpers).has(id))
}

test "sending out the sheep that don't jump leaves the run as it was" (seed: u32) {
  var farm = mixed_farm(seed, 30)
  before = farm.tonight().bedrooms[1].run
  farm.make(:move(ids(before.waiting), none))
  expect farm.tonight().bedrooms[1].run.tally.jumpers == before.tally.jumpers
}

test "a plain player wins within a month, and not within a week" {
  set_time_limit(120s)
  won_on = played_until(each(1, 2, 3), 32).won_on else panic("the game wasn't won")
  expect won_on > 7
}

test "the forecast beside a deal is the night that follows it" (seed: u32, deal: Deal) {
  var farm = mixed_farm(seed, 16)
  forecast = night_after(farm, deal)
  farm.make(deal) catch why {
    if why != :too_dear { expect forecast is none }
    return
  }

  expect forecast == farm.tonight()
}

fn foresee(farm: Farm, deal: Deal, house: House) -> Forecast {
  after = night_after(farm, deal) else panic("it was refused")
  Forecast.of(house, farm.tonight(), after) else panic("that's no client")
}

test "a count that rises because the neighbour wakes settles nobody, and is bad news" {
  farm = farm_with([ladder(8), ladder(20)], [1, 1])
  forecast = foresee(farm, :move([0], House.student), :student)
  expect forecast == Forecast {
    house: :student,
    from: 16,
    to: 20,
    settles_client: false,
    others_settled: 0,
    woken: 1,
    fees_from: 95,
    fees_to: 50,
  }

  expect forecast.tone() == :worse
}

test "a count that falls because the neighbour settles can bring sleep, and is good news" {
  // The black leader is all that keeps Mrs Crumb awake.
  spooked = List.filled(8, superstitious(0))
  farm = farm_with([[black(0)] + spooked, ladder(18)], [1, 1])
  forecast = foresee(farm, :move([0], House.student), :student)
  expect forecast == Forecast {
    house: :student,
    from: 18,
    to: 16,
    settles_client: true,
    others_settled: 1,
    woken: 0,
    fees_from: 0,
    fees_to: 95,
  }

  expect forecast.tone() == :better
}

test "where nobody settles or wakes, the count sets the tone" {
  farm = farm_with([ladder(3)], [1])
  deals: List<Deal> = [:buy(:leader, House.baker), :buy(:leader, none), :sell([2])]
  expect deals.map(it => foresee(farm, it, :baker).tone()) == [Tone.better, :same, :worse]
}

test "each figure of a forecast is borne out by the night" (seed: u32, pick: u8) {
  before = scattered_farm(seed)
  house = House.all[pick % before.fences.size]
  named = ids(before.flock.filter(it => (it.id + pick) % 3 == 0))
  deal: Deal = each(
    Deal.buy(:leader, house),
    Deal.sell(named),
    Deal.train(named),
    Deal.move(named, house),
    Deal.move(named, none),
  )
  forecast = foresee(before, deal, house)

  var farm = before.with_credit()
  farm.make(deal)
  (was, now) = (before.tonight().bedrooms, farm.tonight().bedrooms)
  changes = List.filled_by(was.size, at => (was[at].payment() > 0, now[at].payment() > 0))
  here = Int(house)
  expect (forecast.from, forecast.to) == (was[here].run.tally.count, now[here].run.tally.count)
  expect forecast.settles_client == (changes[here] == (false, true))
  expect forecast.others_settled
    == (changes[..here] + changes[here + 1..]).count(it => it == (false, true))
  expect forecast.woken == changes.count(it => it == (true, false))
}

test "a round-up's forecast has its gain, and is good news unless it wakes anyone" (seed: u32) {
  farm = scattered_farm(seed)
  after = night_after(farm, :round_up) else return
  forecast = Forecast.of_round_up(farm.tonight(), after) else panic("it has no forecast")

  (was, now) = (farm.tonight().bedrooms, after.bedrooms)
  changes = List.filled_by(was.size, at => (was[at].payment() > 0, now[at].payment() > 0))
  expect forecast.all_settled() == changes.count(it => it == (false, true))
  expect forecast.tone() == if changes.has((true, false)) { Tone.worse } else { Tone.better }
  expect Int(forecast.house) == changes.find_where(((slept, _)) => not slept)
  match forecast.gain() {
    :fees => expect forecast.fees_to > forecast.fees_from
    :count =>
      expect forecast.to > forecast.from and changes.all(((slept, sleeps)) => slept == sleeps)
  }
}
