// The lots that are for sale each day.
import json { Json }
import random { Rng }

import ./prices { resale }
import ./sheep { Nature, Quirk, Ribbon, Wariness }

// The markup is what the dealer adds to the resale price, in percent. Awkward sheep go cheap.
pub table Breed | markup: Size {
  leader        | 100
  black_leader  | 30
  keen          | 90
  followers     | 70
  family        | 10
  superstitious | 25
  timid         | 15
}

// `price` is the usual one, even on a fair day. `price_on` gives what the player pays.
pub type Lot {
  pub readonly breed: Breed,
  pub readonly sheep: List<Nature>,
  pub readonly price: Int,
}
  // Nobody gets rich by selling a lot straight back.
  claim @price >= @sheep.sum(resale)

pub Breed is Json
pub Lot is Json

// How many sheep the most demanding client usually counts. The lots grow to suit it.
pub type Scale = Int where 8 <= it <= 300

// A lot usually costs what its sheep would sell for, plus its breed's markup, rounded up.
spec fn Lot.has_its_price(self) -> Bool {
  worth = @sheep.sum(resale)
  100 * (@price - 1) < worth * (100 + @breed.markup) <= 100 * @price
}

pub fn stock(edit rng: Rng, scale: Scale) -> List<Lot> {
  claim every lot in result { lot.has_its_price() }

  awkward: Breed = if rng.chance(0.5) { :family } else { :superstitious }
  breeds: [Breed; 6] = [:leader, :black_leader, :keen, :followers, awkward, :timid]
  var lots = List<Lot>()
  for breed in breeds { lots.push(Lot.of(breed, raise(edit rng, breed, scale))) }
  lots
}

pub fn Lot.of(breed: Breed, take sheep: List<Nature>) -> Lot {
  claim result.breed == breed and is_permutation(result.sheep, old sheep)
  claim result.has_its_price()

  sheep.sort_by(nature => nature.wariness)
  worth = sheep.sum(resale)
  Lot { breed, sheep, price: worth + (worth * breed.markup).ceil_div(100) }
}

const days_between_fairs = 5

// It's 0 on a fair day, which is the day before every fifth night.
pub fn days_until_fair(night: Int) -> Int {
  claim 0 <= result < 5 and (night + result) % 5 == 0

  (-night).floor_mod(days_between_fairs)
}

// What the lot costs on the day before that night. At the fair the dealer takes a fifth off, but he
// never asks less than he'd pay to have the sheep back.
pub fn Lot.price_on(self, night: Int) -> Int {
  spec worth = @sheep.sum(resale)
  spec off = @price - result
  spec is_a_fifth_off = 5 * off <= @price < 5 * (off + 1)

  claim if night % 5 != 0 { off == 0 }
  claim if night % 5 == 0 {
    is_a_fifth_off or (result == worth and 5 * (off + 1) <= @price)
  }

  // Of the lots that the dealer stocks, only these two have too thin a markup for the whole fifth.
  claim if night % 5 == 0 and @has_its_price() { is_a_fifth_off or @breed is :family | :timid }

  // Nobody pays more for waiting until the fair, or gets rich by selling a lot straight back.
  claim worth <= result <= @price

  if days_until_fair(night) > 0 { return @price }
  max(@price - @price / 5, @sheep.sum(resale))
}

fn raise(edit rng: Rng, breed: Breed, scale: Scale) -> List<Nature> {
  match breed {
    :leader => herd(edit rng, 1, 0, 0)
    :black_leader =>
      herd(edit rng, 1 + scale / 100, 0, 0).map(it => Nature { ..it, is_black: true })
    :keen => herd(edit rng, 2 + scale / 12, 1, 2 + scale / 10)
    :followers => {
      least = 2 + scale / 8 + rng.below(scale / 5)
      with_black_sheep(herd(edit rng, 3 + scale / 5, least, least + scale / 5), every_nth: 7)
    }
    :family => family(edit rng, 3 + scale / 6)
    :superstitious =>
      herd(edit rng, 3 + scale / 6, 1 + scale / 12, 2 + scale / 3, quirk: :superstitious)
    :timid => {
      least = 1 + scale / 3 + rng.below(scale / 6)
      with_black_sheep(herd(edit rng, 2 + scale * 2 / 3, least, least + scale / 3), every_nth: 5)
    }
  }
}

fn herd(
  edit rng: Rng,
  size: Int,
  least: Wariness,
  most: Wariness,
  quirk: Quirk = :plain,
) -> List<Nature> {
  var sheep = List<Nature>()
  for _ in 0..size {
    wariness = least + rng.below(most - least + 1)
    sheep.push(Nature { wariness, ribbon: any_ribbon(edit rng), quirk })
  }

  sheep
}

// A family shares a ribbon, and at a low fence one friend is enough to set them all off.
fn family(edit rng: Rng, size: Size) -> List<Nature> {
  ribbon = any_ribbon(edit rng)
  List.filled_by(size, at => Nature { wariness: 1 + at * 5 / 6, ribbon, quirk: :loyal })
}

fn with_black_sheep(take sheep: List<Nature>, every_nth: Int = 1) -> List<Nature> {
  for at in every_nth - 1..sheep.size by every_nth { sheep[at].is_black = true }
  sheep
}

fn any_ribbon(edit rng: Rng) -> Ribbon { Ribbon.all[rng.below(Ribbon.all.size)] }
