// What a sheep is, and the conditions under which she jumps.
import json { Json }

import ./street { House }

// How many others a sheep must see go first, at the lowest fence. A bold leader's is 0.
pub type Wariness = Int where 0 <= it <= 999

// How daunting a fence is, as a percentage of the lowest one on a calm night.
pub type Height = Int where 50 <= it <= 200

// Sheep that wear the same ribbon are friends.
pub type Ribbon = red | blue | gold | green

// A loyal sheep copies only her friends, and a superstitious one won't go straight after a black
// sheep.
pub type Quirk = plain | loyal | superstitious

pub data Nature {
  wariness: Wariness,
  ribbon: Ribbon,
  quirk: Quirk = :plain,
  is_black: Bool = false,
}

// A sheep has room for just one bedroom. With none, she spends the night in the pasture.
pub data Sheep { key id: Int, nature: Nature, bedroom: House? = none }

pub Ribbon is Json
pub Quirk is Json
pub Nature is Json
pub Sheep is Json

// A flock is kept in this order, so no two sheep have the same id.
pub fn is_in_id_order(flock: [Sheep]) -> Bool {
  every later in 0..flock.size {
    every earlier in 0..later { flock[earlier].id < flock[later].id }
  }
}

// How many others she must see go first at this fence. The page shows this number on her flank.
pub fn Nature.need(self, height: Height) -> Int {
  claim result >= 0

  // It's that percentage of her wariness, rounded down.
  claim 100 * result <= @wariness * height < 100 * (result + 1)

  // No fence puts a leader off.
  claim if @wariness == 0 { result == 0 }

  @wariness * height / 100
}

// Nobody pays for a lesson or a lower fence, only to find that a sheep must see more than before.
pub proof fn help_never_raises_need(nature: Nature, height: Height, bolder: Nature, lower: Height) {
  require bolder.wariness <= nature.wariness, lower <= height
  claim bolder.need(lower) <= nature.need(height)
}

// The conditions that the page displays, given the sheep that have gone so far, in order.
pub spec fn may_jump(nature: Nature, height: Height, gone: [Sheep]) -> Bool {
  need = nature.need(height)
  match nature.quirk {
    :plain => gone.size >= need
    :loyal => gone.count(other => other.nature.ribbon == nature.ribbon) >= need
    :superstitious =>
      gone.size >= need and (gone.is_empty() or not gone[gone.size - 1].nature.is_black)
  }
}
