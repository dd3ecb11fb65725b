// Plays the game with no page, to show that it can be won and to reach a farm in mid-game.
import ./flocks { ids }
import ../rules/advice { night_after, worth_fetching }
import ../rules/farm { Deal, Farm, rail_price, training_price }
import ../rules/night { Bedroom }
import ../rules/street { House }

// Plays until the game is won or `night` begins.
pub fn played_until(seed: u32, night: Int) -> Farm {
  var farm = Farm(seed)
  while farm.won_on is none and farm.night < night {
    play_a_day(edit farm)
    farm.pass_night()
  }

  farm
}

// A plain player, who takes the bedrooms in order and makes whichever deal adds most jumps for the
// money. With none that adds any, she buys followers while the bedroom is short of sheep.
fn play_a_day(edit farm: Farm) {
  for house in House.all[..farm.fences.size] {
    loop {
      farm.make(:move(worth_fetching(farm, farm.tonight().bedrooms[Int(house)]), house))
      bedroom = farm.tonight().bedrooms[Int(house)]
      if bedroom.run.is_asleep() {
        farm.make(:move(ids(bedroom.run.waiting), none))
        break
      }

      farm.make(best_deal(farm, bedroom) else break)
    }
  }
}

fn best_deal(farm: Farm, bedroom: Bedroom) -> Deal? {
  house = bedroom.house
  run = bedroom.run
  var offers: List<(Deal, Int)> =
    farm.market.map(lot => (Deal.buy(lot.breed, house), lot.price_on(farm.night)))
  if bedroom.rails > 1 { offers.push((:lower_fence(house), rail_price(house))) }
  if run.closest() is some(closest) {
    offers.push((:train([closest.id]), training_price([closest])))
  }

  offers.retain(((_, price)) => 0 < price <= farm.coins)
  helpful = offers.filter(((deal, _)) => gain(farm, bedroom, deal) > 0)
  if helpful.max_by(((deal, price)) => gain(farm, bedroom, deal) * 1000 / price)
      is some((deal, _)) {
    return deal
  }

  if run.tally.count + run.waiting.size >= run.goal { return none }
  offers.first_where(((deal, _)) => deal is :buy(:timid | :followers, _))?.0
}

fn gain(farm: Farm, bedroom: Bedroom, deal: Deal) -> Int {
  after = night_after(farm, deal) else return 0
  after.bedrooms[Int(bedroom.house)].run.tally.count - bedroom.run.tally.count
}
