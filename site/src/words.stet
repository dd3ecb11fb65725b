// The sentences in which the page describes sheep and bedrooms.
import ./rules/night { Bedroom }
import ./rules/run { Run }
import ./rules/sheep { Height, Nature, Sheep }
import ./rules/street { House, lowest_height }

const name_list = """
  Agnes Bramble Clover Mabel Dolly Edith Fern Gertie Hazel Ivy Juniper Kitty Lettie Maud Nettle
  Olive Pearl Quince Rosie Sorrel Tansy Una Violet Winnie Yarrow Zelda Barbara Crumpet Dot Enid
  Flossie Gwen Hattie Iris Joan Lavender Muffin Nora Opal Poppy Ruth Sybil Thistle Ursula Vera
  Willow Biscuit Cotton Daphne Eunice Fleecia Gladys Heather Ida Jemima Merino Nutmeg Prudence
  """

const names = name_list.words().map(name => "{name}")

// Once the names run out they come round again, as in "Mabel 2".
pub fn name(member: Sheep) -> Text {
  round = member.id.floor_div(names.size)
  given = names[member.id.floor_mod(names.size)]
  if round == 0 { given } else { "{given} {round + 1}" }
}

pub fn conditions(nature: Nature, height: Height) -> Text {
  need = nature.need(height)
  others = if nature.quirk == :loyal {
    "{need.with_noun("friend", "friends")} with a {nature.ribbon.name} ribbon"
  } else {
    need.with_noun("other", "others")
  }

  first = if need == 0 { "Will go first." } else { "Must see {others} jump." }
  if nature.quirk == :superstitious {
    "{first} Won’t go straight after a black sheep."
  } else {
    first
  }
}

// Why a sheep is still waiting when the run stalls.
pub fn holdup(waiter: Sheep, run: Run) -> Text {
  nature = waiter.nature
  need = nature.need(run.height)
  seen = run.tally.seen_by(nature)
  if seen >= need {
    return "has seen enough, but the last to jump was a black sheep"
  }

  whom = if nature.quirk == :loyal { " with a {nature.ribbon.name} ribbon" } else { "" }
  "must see {need}{whom} jump, and sees {if seen == 0 { "none" } else { "only {seen}" }}"
}

pub fn headline(run: Run) -> Text {
  count = run.tally.count
  if run.is_asleep() { return "Asleep after {count} sheep" }
  if not run.waiting.is_empty() { return "Stalls at {count} of {run.goal}" }
  if count == 0 { "No sheep to count" } else { "Runs out of sheep at {count} of {run.goal}" }
}

pub fn explanation(run: Run) -> Text {
  if run.closest() is some(closest) {
    return "{name(closest)} is closest to going. She {holdup(closest, run)}."
  }

  if not run.is_asleep() {
    return "It will take {run.goal - run.tally.count} more sheep."
  }

  if run.waiting.is_empty() { return "Every sheep here is needed." }
  "{run.waiting.size.with_noun("sheep isn’t", "sheep aren’t")} needed here."
}

pub fn coins(amount: Int) -> Text { amount.with_noun("coin", "coins") }

pub fn place(bedroom: House?) -> Text {
  house = bedroom else return "The pasture"
  "{house.client}’s bedroom"
}

// What the client asks and pays tonight, and what the fence does to the sheep.
pub fn terms(bedroom: Bedroom) -> Text {
  house = bedroom.house
  offer = "{house.client} pays {coins(bedroom.fee)} for a run of {bedroom.run.goal}"
  pacing = if bedroom.is_disturbed {
    neighbour = House.all[Int(house) - 1]
    ", which is {house.quarter()} more because {neighbour.client} is pacing next door"
  } else {
    ""
  }

  "{offer}{pacing}. {fence(bedroom)}"
}

fn fence(bedroom: Bedroom) -> Text {
  extra = bedroom.run.height - lowest_height
  if extra == 0 { return "The fence is as low as it goes." }

  is_weather = bedroom.run.height != street.height(bedroom.rails, :calm)
  cause =
    "{bedroom.rails.with_noun("rail", "rails")}{if is_weather { " and this weather" } else { "" }}"
  "With {cause}, sheep are {extra.abs()}% {if extra > 0 { "warier" } else { "bolder" }}."
}
