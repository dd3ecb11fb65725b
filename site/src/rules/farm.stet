// All that a game remembers. Deals change it by day, and `pass_night` turns the page.
import json { Json }
import random

import ./dog { divided, is_better, is_same_flock }
import ./market { Breed, Lot }
import ./night { Night, is_true_to }
import ./prices { lesson_price, resale, trained }
import ./run { keeps_turns }
import ./sheep { Nature, Ribbon, Sheep, Wariness, is_in_id_order }
import ./street { Fences, House, News, Rails }

pub const most_sheep = 999
const starting_coins = 45
const calm_nights = 3
pub const sheep_per_bale = 10

// Gran sends this after a night when nobody paid, so that no game is ever lost for good.
pub const allowance = 15

// The first flock stalls after three, and one lesson or one sheep releases the rest.
const starting_wariness: [Wariness; 8] = [0, 1, 2, 4, 4, 5, 6, 7]

pub type Refusal = too_dear | sold_out | too_many_sheep | not_a_client | lowest_fence | no_better

pub type Farm {
  pub readonly seed: u32,
  pub readonly night: Int,
  pub readonly coins: Int,
  pub readonly flock: List<Sheep>,
  pub readonly fences: Fences,
  pub readonly news: News,
  pub readonly market: List<Lot>,
  pub readonly won_on: Int?,
  next_id: Int,
}
  claim @night >= 1 and @coins >= 0
  claim @flock.size <= most_sheep
  claim is_in_id_order(@flock)
  claim every member in @flock { member.id < @next_id }

  // No sheep is sent to a house whose owner isn't a client, where the page wouldn't show her.
  claim every member in @flock { is_open(member.bedroom, @fences) }

pub Farm is Json

fn is_open(bedroom: House?, fences: Fences) -> Bool {
  house = bedroom else return true
  Int(house) < fences.size
}

pub fn Farm.new(seed: u32) -> Farm {
  var rng = random.stream(seed, 1)
  flock = List.filled_by(starting_wariness.size, id => Sheep {
    id,
    nature: Nature { wariness: starting_wariness[id], ribbon: Ribbon.all[id % 4] },
    bedroom: House.baker,
  })

  Farm {
    seed,
    night: 1,
    coins: starting_coins,
    flock,
    fences: [House.baker.rails],
    news: :calm,
    market: market.stock(edit rng, House.baker.goal),
    won_on: none,
    next_id: flock.size,
  }
}

pub fn Farm.tonight(self) -> Night {
  claim result.bedrooms.size == @fences.size
  claim every at, bedroom in result.bedrooms {
    Int(bedroom.house) == at and bedroom.rails == @fences[at] and is_true_to(bedroom, @flock, @news)
  }

  // Whoever lies awake disturbs the next house along, and nobody else does.
  claim every at, bedroom in result.bedrooms {
    bedroom.is_disturbed == (at > 0 and not result.bedrooms[at - 1].run.is_asleep())
  }

  // Every sheep who isn't in the pasture is in one of those bedrooms.
  claim every member in @flock {
    if member.bedroom is some(house) { Int(house) < result.bedrooms.size }
  }

  // A farm's flock is in the order it was bought, so the rules for ties hold in every bedroom.
  claim every bedroom in result.bedrooms {
    run = bedroom.run
    keeps_turns(run.tally.jumpers, run.waiting, run.height) and is_in_id_order(run.waiting)
  }

  Night(@flock, @fences, @news)
}

// A copy that can afford anything, on which to try a deal out.
pub fn Farm.with_credit(self) -> Farm { Farm { ..self, coins: 1_000_000 } }

pub fn Farm.pick(self, ids: [Int]) -> List<Sheep> { @flock.filter(it => ids.has(it.id)) }

pub fn sale_price(flock: [Sheep]) -> Int { flock.sum(it => resale(it.nature)) }

pub fn training_price(flock: [Sheep]) -> Int { flock.sum(it => lesson_price(it.nature)) }

pub fn rail_price(house: House) -> Int { 20 + house.goal / 2 }

// What the player would have after selling every sheep.
spec fn Farm.worth(self) -> Int { @coins + @flock.sum(it => resale(it.nature)) }

pub type Deal =
  | buy(breed: Breed, to: House?)
  | sell(ids: List<Int>)
  | train(ids: List<Int>)
  | move(ids: List<Int>, to: House?)
  | lower_fence(house: House)
  | round_up

// What a deal costs. A sale's price is below zero.
spec fn Farm.price_of(self, deal: Deal) -> Int {
  match deal {
    :buy(breed, _) => @market.first_where(lot => lot.breed == breed)?.price_on(@night) else 0
    :sell(ids) => -@flock.filter(it => ids.has(it.id)).sum(it => resale(it.nature))
    :train(ids) => @flock.filter(it => ids.has(it.id)).sum(it => lesson_price(it.nature))
    :move(_, _) | :round_up => 0
    :lower_fence(house) => 20 + house.goal / 2
  }
}

// Whether a deal can be made, if it can be paid for.
spec fn Farm.is_on_offer(self, deal: Deal) -> Bool {
  match deal {
    :buy(breed, to) => @market.first_where(lot => lot.breed == breed) is some(lot)
      and @flock.size + lot.sheep.size <= most_sheep
      and is_open(to, @fences)
    :sell(_) | :train(_) => true
    :move(_, to) => is_open(to, @fences)
    :lower_fence(house) => Int(house) < @fences.size and @fences[Int(house)] > 1
    :round_up => is_better(@tonight(), Night(divided(@flock, @fences, @news), @fences, @news))
  }
}

// The lot leaves the market, and its sheep join the end of the flock, with ids never used before.
spec fn is_purchase(before: Farm, after: Farm, breed: Breed, to: House?) -> Bool {
  stall = before.market.find_where(lot => lot.breed == breed) else return false
  (bought, owned) = (before.market[stall].sheep, before.flock.size)
  after.market == before.market[..stall] + before.market[stall + 1..]
    and after.next_id == before.next_id + bought.size
    and after.flock.size == owned + bought.size
    and after.flock[..owned] == before.flock
    and every at, nature in bought {
      member = after.flock[owned + at]
      member.id == before.next_id + at and member.nature == nature and member.bedroom == to
    }
}

// Each sheep who's named has one lesson, and stays where she is. The others are as they were.
spec fn is_lesson(before: [Sheep], after: [Sheep], ids: [Int]) -> Bool {
  after.size == before.size and every at, was in before {
    after[at].id == was.id
      and after[at].bedroom == was.bedroom
      and after[at].nature == (if ids.has(was.id) { trained(was.nature) } else { was.nature })
  }
}

// Each sheep who's named goes to that place, as the same sheep. The others are as they were.
spec fn is_move(before: [Sheep], after: [Sheep], ids: [Int], to: House?) -> Bool {
  after.size == before.size and every at, was in before {
    after[at].id == was.id
      and after[at].nature == was.nature
      and after[at].bedroom == (if ids.has(was.id) { to } else { was.bedroom })
  }
}

// That house's fence loses one rail, and no other fence changes.
spec fn is_lowering(before: [Rails], after: [Rails], house: House) -> Bool {
  after.size == before.size and every at, rails in before {
    after[at] == (if at == Int(house) { rails - 1 } else { rails })
  }
}

pub fn Farm.make(edit self, deal: Deal) {
  spec before = old self

  // A deal goes through whenever it's on offer and can be paid for, and at just its price.
  claim succeeds == (before.is_on_offer(deal) and before.price_of(deal) <= before.coins)
  claim if succeeds { @coins == before.coins - before.price_of(deal) }

  // It changes just the sheep, the lot or the fence that it names.
  claim if succeeds {
    match deal {
      :buy(breed, to) => is_purchase(before, self, breed, to)
      :sell(ids) => @flock == before.flock.filter(it => not ids.has(it.id))
      :train(ids) => is_lesson(before.flock, @flock, ids)
      :move(ids, to) => is_move(before.flock, @flock, ids, to)
      :lower_fence(house) => is_lowering(before.fences, @fences, house) and @flock == before.flock
      :round_up =>
        is_same_flock(before.flock, @flock) and @flock == divided(before.flock, @fences, @news)
    }
  }

  claim deal is :buy(_, _) or (@market == before.market and @next_id == before.next_id)
  claim deal is :lower_fence(_) or @fences == before.fences
  claim (@seed, @night, @news, @won_on) == (before.seed, before.night, before.news, before.won_on)

  // A round-up never lowers tonight's fees, and straight after one, the dog can't do better.
  claim if deal is :round_up { @tonight().takings() >= before.tonight().takings() }
  claim if deal is :round_up { not @is_on_offer(:round_up) }

  // A deal that's refused changes nothing.
  claim if fails { identical(self, old self) }

  // No run of deals makes money out of nothing, so only sleepers make the player richer.
  claim @worth() <= old @worth()

  match deal {
    :buy(breed, to) => @buy(breed, to)
    :sell(ids) => @sell(ids)
    :train(ids) => @train(ids)
    :move(ids, to) => @move(ids, to)
    :lower_fence(house) => @lower_fence(house)
    :round_up => @round_up()
  }
}

fn Farm.buy(edit self, breed: Breed, to: House?) {
  claim if fails { identical(self, old self) }
  claim @worth() <= old @worth()

  stall = @market.find_where(lot => lot.breed == breed) else fail Refusal.sold_out
  if not is_open(to, @fences) { fail Refusal.not_a_client }
  price = @market[stall].price_on(@night)
  if price > @coins { fail Refusal.too_dear }
  if @flock.size + @market[stall].sheep.size > most_sheep { fail Refusal.too_many_sheep }

  lot = @market.remove(stall)
  @coins -= price
  for at, nature in lot.sheep {
    invariant @flock.sum(it => resale(it.nature))
      == (old @flock).sum(it => resale(it.nature)) + lot.sheep[..at].sum(resale)

    @flock.push(Sheep { id: @next_id, nature, bedroom: to })
    @next_id += 1
  }
}

fn Farm.sell(edit self, ids: [Int]) {
  claim @flock == (old @flock).filter(it => not ids.has(it.id))
  claim @worth() == old @worth()

  @coins += sale_price(@pick(ids))
  @flock.retain(it => not ids.has(it.id))
}

fn Farm.train(edit self, ids: [Int]) {
  claim if fails { identical(self, old self) }
  claim @worth() <= old @worth()

  price = training_price(@pick(ids))
  if price > @coins { fail Refusal.too_dear }
  @coins -= price
  @flock =
    @flock.map(it => if ids.has(it.id) { Sheep { ..it, nature: trained(it.nature) } } else { it })
}

fn Farm.move(edit self, ids: [Int], to: House?) {
  claim if fails { identical(self, old self) }
  claim @worth() == old @worth()

  if not is_open(to, @fences) { fail Refusal.not_a_client }
  @flock = @flock.map(it => if ids.has(it.id) { Sheep { ..it, bedroom: to } } else { it })
}

fn Farm.lower_fence(edit self, house: House) {
  claim if fails { identical(self, old self) }
  claim @worth() <= old @worth()

  rails = @fences.get(Int(house)) else fail Refusal.not_a_client
  if rails == 1 { fail Refusal.lowest_fence }
  if rail_price(house) > @coins { fail Refusal.too_dear }
  @coins -= rail_price(house)
  @fences[Int(house)] = rails - 1
}

// It's judged by the night that would really follow. That can differ from the dog's trials, since
// the house that he passed over may sleep once a black sheep has gone elsewhere.
fn Farm.round_up(edit self) {
  claim if fails { identical(self, old self) }
  claim @worth() == old @worth()

  proof dog.dividing_again_moves_nobody(@flock, @fences, @news)
  flock = divided(@flock, @fences, @news)
  if not is_better(@tonight(), Night(flock, @fences, @news)) { fail Refusal.no_better }
  @flock = flock
}

// The night's accounts. A bale of hay costs a coin, and the merchant forgives what can't be paid.
pub data Accounts { fees: Int, hay: Int, gift: Int }

pub fn Accounts.net(self) -> Int { @fees - @hay + @gift }

pub fn Farm.accounts(self, night: Night) -> Accounts {
  claim result.fees == night.bedrooms.sum(it => if it.run.is_asleep() { it.fee } else { 0 })
  claim 0 <= result.hay <= @coins + result.fees
  claim result.hay == @flock.size / 10 or (result.hay == @coins + result.fees < @flock.size / 10)
  claim result.gift == if result.fees == 0 { allowance } else { 0 }

  fees = night.takings()
  Accounts {
    fees,
    hay: min(@flock.size / sheep_per_bale, @coins + fees),
    gift: if fees == 0 { allowance } else { 0 },
  }
}

// The next house signs on once the newest client has had a night's sleep.
pub fn newcomer(night: Night) -> House? {
  if (try night.bedrooms.last()).run.is_asleep() {
    House.all.get(night.bedrooms.size)
  } else {
    none
  }
}

pub fn is_a_win(night: Night) -> Bool { night.sleepers() == House.all.size }

pub fn Farm.pass_night(edit self) {
  spec before = old self
  spec bedrooms = before.tonight().bedrooms
  spec fees = bedrooms.sum(it => if it.run.is_asleep() { it.fee } else { 0 })

  claim @night == before.night + 1 and @flock == before.flock
  claim @seed == before.seed and @next_id == before.next_id

  // The purse gains the sleepers' fees, and pays for as much of the hay as it can. Gran's gift
  // comes after that, so the hay merchant never gets it.
  claim @coins == max(before.coins + fees - @flock.size / 10, 0) + (if fees == 0 { 15 } else { 0 })

  // The morning's report adds up to the same.
  claim @coins == before.coins + before.accounts(before.tonight()).net()

  // The game is won on the first night that all six sleep, and stays won on that night.
  spec all_six_sleep = bedrooms.size == 6 and every it in bedrooms { it.run.is_asleep() }
  claim if before.won_on is none and all_six_sleep {
    @won_on == before.night
  } else {
    @won_on == before.won_on
  }

  // No client leaves, and a fence that has been lowered stays low.
  claim @fences.size >= before.fences.size and @fences[..before.fences.size] == before.fences

  // The next house along signs on, with all its rails, exactly when the newest client has slept.
  spec signs_on = bedrooms.size < 6 and bedrooms[bedrooms.size - 1].run.is_asleep()
  claim @fences.size == before.fences.size + (if signs_on { 1 } else { 0 })
  claim if signs_on { @fences[bedrooms.size] == House.all[bedrooms.size].rails }

  // Only a client can have had a drink.
  claim if @news is :espresso(house) | :cocoa(house) { Int(house) < @fences.size }

  tonight = @tonight()
  @coins += @accounts(tonight).net()
  if @won_on is none and is_a_win(tonight) { @won_on = @night }
  if newcomer(tonight) is some(house) { @fences.push(house.rails) }
  @night += 1

  // Each day has a stream of its own, so reloading the page or undoing a deal can't change it.
  var rng = random.stream(@seed, @night)
  clients = House.all[..@fences.size]
  @market = market.stock(edit rng, clients[clients.size - 1].goal)
  @news = if @night <= calm_nights { :calm } else { street.any_news(edit rng, clients) }
}
