// The sentences in which the page describes sheep and bedrooms.
import ./names { name }
import ./rules/advice { Forecast }
import ./rules/farm { Farm, Refusal }
import ./rules/market { Lot }
import ./rules/night { Bedroom }
import ./rules/run { Run }
import ./rules/sheep { Height, Nature, Sheep }
import ./rules/stall { Cause }
import ./rules/street { House, lowest_height }

pub fn coat(nature: Nature) -> Str {
  if nature.is_black { "black" } else { "white" }
}

pub fn looks(nature: Nature) -> Text { "{coat(nature)}, {nature.ribbon.name} ribbon" }

pub fn conditions(nature: Nature, height: Height) -> Text {
  need = nature.need(height)
  others = if nature.quirk == :loyal {
    "{need.with_noun("friend", "friends")} with a {nature.ribbon.name} ribbon"
  } else {
    need.with_noun("other", "others")
  }

  first = if need == 0 { "Is willing to go first." } else { "Must see {others} jump." }
  if nature.quirk == :superstitious {
    "{first} Won’t go straight after a black sheep."
  } else {
    first
  }
}

// Why a sheep is still waiting when the run stalls.
pub fn holdup(waiter: Sheep, run: Run) -> Text {
  if run.is_only_spooked(waiter) {
    return "has seen enough, but the last to jump was a black sheep"
  }

  nature = waiter.nature
  need = nature.need(run.height)
  seen = run.tally.seen_by(nature)
  whom = if nature.quirk == :loyal { " with a {nature.ribbon.name} ribbon" } else { "" }
  "must see {need}{whom} jump, and sees {if seen == 0 { "none" } else { "only {seen}" }}"
}

// The same in her own words, short enough for a speech bubble.
pub fn excuse(waiter: Sheep, run: Run) -> Text {
  if run.is_only_spooked(waiter) { return "Not after a black one!" }

  short = run.shortfall(waiter)
  if waiter.nature.quirk == :loyal { return "{short} more {waiter.nature.ribbon.name} first!" }
  if run.tally.count == 0 { "After you…" } else { "Just {short} more…" }
}

// What tonight holds for one sheep.
pub fn prospect(member: Sheep, run: Run) -> Text {
  if run.tally.jumpers.find(member) is some(turn) {
    return "She jumps as number {turn + 1} tonight."
  }

  if run.is_asleep() {
    "She isn’t needed here tonight."
  } else {
    "She’s {run.shortfall(member)} short tonight."
  }
}

pub fn headline(run: Run) -> Text {
  count = run.tally.count
  if run.is_asleep() { return "Asleep after {count} sheep" }
  if not run.waiting.is_empty() { return "Stalls at {count} of {run.goal}" }
  if count == 0 { "No sheep to count" } else { "Runs out of sheep at {count} of {run.goal}" }
}

pub fn explanation(run: Run) -> Text {
  if run.closest() is some(closest) {
    return "{name(closest)} is closest to going. She {holdup(closest, run)}."
  }

  if not run.is_asleep() {
    return "It will take {run.goal - run.tally.count} more sheep."
  }

  if run.waiting.is_empty() { return "Every sheep here is needed." }
  "{run.waiting.size.with_noun("sheep isn’t", "sheep aren’t")} needed here."
}

// What the chalkboard says under its bars.
pub table caption(cause: Cause?) -> Str {
  some(:gap)             => "A gap: a bar is above the stairs"
  some(:too_few_friends) => "Too few friends for a loyal sheep"
  some(:black_sheep)     => "A black sheep spooks the next in line"
  some(:too_few_sheep)   => "Too few sheep: all of them jump"
  none                   => "Enough of them will jump"
}

pub fn coins(amount: Int) -> Text { amount.with_noun("coin", "coins") }

pub fn place(bedroom: House?) -> Text {
  house = bedroom else return "The pasture"
  "{house.client}’s bedroom"
}

// What the client asks and pays tonight, and what the fence does to the sheep.
pub fn terms(bedroom: Bedroom) -> Text {
  house = bedroom.house
  offer = "{house.client} pays {coins(bedroom.fee)} for a run of {bedroom.run.goal}"
  pacing = if bedroom.is_disturbed {
    neighbour = House.all[Int(house) - 1]
    ", which is {house.quarter()} more because {neighbour.client} is pacing next door"
  } else {
    ""
  }

  "{offer}{pacing}. {fence(bedroom)}"
}

fn fence(bedroom: Bedroom) -> Text {
  extra = bedroom.run.height - lowest_height
  if extra == 0 { return "The fence is as low as it goes." }

  is_weather = bedroom.run.height != street.height(bedroom.rails, :calm)
  cause =
    "{bedroom.rails.with_noun("rail", "rails")}{if is_weather { " and this weather" } else { "" }}"
  "With {cause}, sheep are {extra.abs()}% {if extra > 0 { "warier" } else { "bolder" }}."
}

// For a sign that's too narrow for the whole name.
pub table short_name(house: House) -> Str {
  :baker    => "Crumb"
  :student  => "Tobias"
  :nurse    => "Okafor"
  :captain  => "Brine"
  :judge    => "Amari"
  :countess => "Countess"
}

pub fn destination(bedroom: House?) -> Text { bedroom?.client else "the pasture" }

pub table fair_notice(days_until_fair: Int) -> Str? {
  0    => "Fair day: a fifth off"
  1    => "The fair is tomorrow"
  else => none
}

// What a screen reader hears of a Buy button, after its name.
pub fn lot_price(price: Int, usual: Int) -> Text {
  if price < usual { "{coins(price)} at the fair, usually {usual}" } else { coins(price) }
}

pub fn lot_title(lot: Lot) -> Text {
  size = lot.sheep.size
  match lot.breed {
    :leader => "A bold leader"
    :black_leader => if size == 1 { "A black leader" } else { "{size} black leaders" }
    :keen => "{size} keen sheep"
    :followers => "{size} followers"
    :family => "A family of {size}"
    :superstitious => "{size} superstitious sheep"
    :timid => "{size} timid sheep"
  }
}

pub fn lot_conditions(lot: Lot, height: Height) -> Text {
  needs = lot.sheep.map(it => it.need(height))
  (least, most) = (needs.min() else 0, needs.max() else 0)
  must_see = if least == most { "Must see {least}" } else { "Must see {least}–{most}" }
  black = lot.sheep.count(it => it.is_black)
  match lot.breed {
    :leader => "Willing to go first"
    :black_leader => "Spooks the superstitious"
    :family => "{must_see} {lot.sheep.first()?.ribbon.name else ""} friends"
    :superstitious => "{must_see}, not after black"
    else => if black == 0 { must_see } else { "{must_see} · {black} black" }
  }
}

pub const no_gain = "The dog can’t do better"

pub table refusal(why: Refusal) -> Text {
  :too_dear       => "You can’t afford that."
  :sold_out       => "That lot has gone."
  :too_many_sheep => "There’s no room for so many sheep."
  :not_a_client   => "That house hasn’t signed on yet."
  :lowest_fence   => "That fence is as low as it goes."
  :no_better      => "{no_gain}."
}

pub fn loss(farm: Farm) -> Text {
  "You’ll lose your {farm.flock.size} sheep and {coins(farm.coins)}."
}

pub fn win(nights: Int) -> Text { "Won in {nights.with_noun("night", "nights")}." }

pub fn best(nights: Int) -> Text { "Your best is {nights.with_noun("night", "nights")}." }

// The line at the top of the page. When there's no news, it says what to aim for.
pub fn bulletin(farm: Farm) -> Text {
  match farm.news {
    :calm if farm.night == 1 => "A sheep jumps once she’s seen her number go first. "
      + "Train or buy to fill the gap, then turn the lights out."
    :calm if farm.won_on is none => "A calm night. Get all six houses asleep at once to win."
    :calm => "A calm night."
    :full_moon => "A full moon makes the sheep bolder tonight."
    :thunder => "Thunder makes the sheep warier tonight."
    :espresso(house) =>
      "{house.client} had an espresso: {house.quarter()} more sheep tonight, for double the fee."
    :cocoa(house) => "{house.client} had cocoa: {house.quarter()} fewer sheep will do tonight."
  }
}

fn clients(count: Int) -> Text { count.with_noun("client", "clients") }

pub fn effect(forecast: Forecast) -> Text {
  (from, to, others) = (forecast.from, forecast.to, forecast.others_settled)
  var text = if to == from { "Count stays at {to}" } else { "Count {from} → {to}" }
  if forecast.settles_client { text.add(", asleep") }
  if others > 0 { text.add(", settles {others.with_noun("other", "others")}") }
  if forecast.woken > 0 { text.add(", wakes {clients(forecast.woken)}") }
  text
}

// What's gained by a round-up that's worth making.
pub fn gain(forecast: Forecast) -> Text {
  (settles, wakes) = (forecast.all_settled(), forecast.woken)
  var text = match forecast.gain() {
    :count => "{forecast.house.client}’s count {forecast.from} → {forecast.to}"
    :fees => "Fees {forecast.fees_from} → {forecast.fees_to}"
  }

  if settles > 0 { text.add(", settles {clients(settles)}") }
  if wakes > 0 { text.add(", wakes {clients(wakes)}") }
  text
}

pub fn sale_regret(sold: [Sheep], wakes: Int) -> Text { regret("Selling", sold, wakes) }

pub fn move_regret(moved: [Sheep], wakes: Int) -> Text { regret("Moving", moved, wakes) }

fn regret(doing: Str, dealt: [Sheep], wakes: Int) -> Text {
  whom = if dealt is [only] { name(only) } else { "{dealt.size} sheep" }
  "{doing} {whom} leaves {clients(wakes)} awake."
}
