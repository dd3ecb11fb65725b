// The houses of Lullaby Lane, and the people who can't sleep in them.
import json { Json }
import random { Rng }

import ./sheep { Height }

pub type Rails = Int where 1 <= it <= 5

// The houses are in the order in which they stand, which is also the order in which they sign on.
pub table House | client: Str     | goal: Int | fee: Int | rails: Rails {
  baker         | "Mrs Crumb"     | 8         | 45       | 1
  student       | "Young Tobias"  | 16        | 50       | 2
  nurse         | "Nurse Okafor"  | 30        | 60       | 3
  captain       | "Captain Brine" | 60        | 80       | 3
  judge         | "Judge Amari"   | 120       | 120      | 4
  countess      | "The Countess"  | 300       | 250      | 5
}

pub House is Json

// The fence of each client who has signed on, from the first house along.
pub type Fences = List<Rails> where 1 <= it.size <= 6

// What makes one night different from the last.
pub type News = calm | full_moon | thunder | espresso(House) | cocoa(House)

pub News is Json

pub fn any_news(edit rng: Rng, clients: [House]) -> News {
  house = rng.choice(clients) else return :calm
  match rng.below(8) {
    0 => :full_moon
    1 => :thunder
    2 | 3 | 4 => :espresso(house)
    5 => :cocoa(house)
    else => :calm
  }
}

pub const lowest_height = 100

// Each rail above the first adds a fifth to what a sheep must see, and the weather a tenth either
// way.
pub fn height(rails: Rails, news: News) -> Height {
  weather = match news {
    :full_moon => -10
    :thunder => 10
    else => 0
  }

  lowest_height + 20 * (rails - 1) + weather
}

pub proof fn rails_and_weather_add_up(rails: Rails, news: News) {
  claim height(1, :calm) == 100
  claim if rails < 5 { height(rails + 1, news) == height(rails, news) + 20 }
  claim height(rails, :thunder) - 10 == height(rails, :calm) == height(rails, :full_moon) + 10
  claim news is :thunder | :full_moon or height(rails, news) == height(rails, :calm)
}

pub proof fn fewer_rails_are_lower(fewer: Rails, more: Rails, news: News) {
  require fewer < more
  claim height(fewer, news) < height(more, news)
}

pub fn House.quarter(self) -> Int {
  claim 4 * (result - 1) < @goal <= 4 * result

  @goal.ceil_div(4)
}

// How many sheep the client must count tonight. A neighbour who's pacing the floor adds a quarter
// of the usual number.
pub fn House.goal_on(self, news: News, is_disturbed: Bool) -> Size {
  claim result > 0

  quarter = @quarter()
  drink = if news == :espresso(self) {
    quarter
  } else if news == :cocoa(self) {
    -quarter
  } else {
    0
  }

  @goal + drink + (if is_disturbed { quarter } else { 0 })
}

pub fn House.fee_on(self, news: News) -> Size {
  claim result > 0

  if news == :espresso(self) { 2 * @fee } else { @fee }
}

// A neighbour's pacing and a drink each count for a quarter, and a drink affects only the drinker.
pub proof fn pacing_and_drinks_add_up(house: House, news: News, is_disturbed: Bool) {
  spec usual = house.goal_on(:calm, is_disturbed)

  claim house.goal_on(:calm, false) == house.goal and house.fee_on(:calm) == house.fee
  claim house.goal_on(news, true) == house.goal_on(news, false) + house.quarter()
  claim (house.goal_on(news, is_disturbed), house.fee_on(news)) == match news {
    :espresso(drinker) if drinker == house => (usual + house.quarter(), 2 * house.fee)
    :cocoa(drinker) if drinker == house => (usual - house.quarter(), house.fee)
    else => (usual, house.fee)
  }
}
