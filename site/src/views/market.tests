import test_tabs { BrowserTab, css, wait }

import ../helpers/farms { about_to_win, family_of_two, market_day, shopper }
import ../helpers/flocks { black, ladder, leaders, plain }
import ../helpers/page {
  figures, go_to, open_farm, open_save, play_night, prices, signs, start_new_game, struck,
  swap_farm,
}
import ../rules/farm { Farm, farm_with, on_night, stocked, with_news }

with test_tabs

test "each lot shows its conditions at this fence, its effect and its price" {
  tab = open_farm(shopper(100))
  expect tab.texts(css(".market b")) == ["A bold leader", "2 timid sheep", "A family of 2"]
  expect tab.texts(css(".market .price")) == ["for 40", "for 6", "for 14"]
  expect tab.texts(css(".market .about"))
    == ["Willing to go first", "Must see 20–50", "Must see 1–4 blue friends"]
  expect tab.texts(css(".market .effect"))
    == ["Count 0 → 8, asleep", "Count stays at 0", "Count stays at 0"]

  go_to(tab, "Young Tobias")
  expect tab.texts(css(".market .about"))[1] == "Must see 28–70"
  expect tab.texts(css(".market .effect"))[0] == "Count 0 → 1"
}

test "a purchase goes to the place on the stage, and outlasts a reload" {
  tab = open_farm(shopper(46))
  tab.click("Buy A bold leader")
  expect figures(tab) == ["1", "8", "6"] and signs(tab) == ["0", "8/8", "0/16"]
  expect tab.is_disabled("Buy A family of 2")

  go_to(tab, "Pasture")
  tab.click("Buy 2 timid sheep")
  tab.reload()
  expect figures(tab) == ["1", "10", "0"] and signs(tab)[0] == "2"
  expect tab.texts(css(".market b")) == ["A family of 2"]
}

test "a full flock can't be added to" {
  tab = open_farm(stocked(farm_with([leaders(998)], [1]), [family_of_two]))
  expect tab.is_disabled("Buy A family of 2") and tab.is_visible("A flock can’t pass 999.")
}

test "a leader's forecast counts the neighbours whom she'd settle" {
  tab = open_farm(farm_with([ladder(8)[1..].list(), ladder(16), ladder(30)], [1, 1, 1]))
  expect tab.texts(css(".market .effect.better"))[0] == "Count 0 → 8, asleep, settles 2 others"
  tab.click("Buy A bold leader")
  expect signs(tab) == ["0", "8/8", "16/16", "30/30"]
}

const leader = Lot.of(:leader, [plain(0)])

fn talk_of_fair(tab: BrowserTab) -> List<Text> {
  tab.texts(css(".market p")).filter(it => it.lower_ascii().contains("fair"))
}

test "a leader is bought at the fair's price, and Undo puts her back at it" {
  tab = open_farm(market_day(5, [leader]))
  expect talk_of_fair(tab) == ["Fair day: a fifth off"]
  expect prices(tab) == ["for 32"] and struck(tab) == ["40"]
  expect tab.texts(css(".market .effect")) == ["Count 0 → 8, asleep"]
  tab.click("Buy A bold leader")
  expect figures(tab) == ["5", "8", "68"] and signs(tab) == ["0", "8/8"]
  tab.click("Undo")
  expect figures(tab) == ["5", "7", "100"] and prices(tab) == ["for 32"] and struck(tab) == ["40"]
}

test "the fair's price decides whether a lot can be afforded" {
  tab = open_farm(market_day(5, [leader], coins: 31))
  expect tab.is_disabled("Buy A bold leader")
  swap_farm(tab, market_day(5, [leader], coins: 32))
  tab.click("Buy A bold leader")
  expect figures(tab) == ["5", "8", "0"]
}

test "reloading doesn't take another fifth off" {
  tab = open_farm(market_day(10, [
    Lot.of(:black_leader, [black(0)]),
    Lot.of(:keen, [plain(1), plain(2)]),
    Lot.of(:followers, [plain(3), plain(3), plain(4), plain(4)]),
  ]))
  expect prices(tab) == ["for 21", "for 22", "for 28"]
  for _ in 0..2 {
    tab.reload()
    expect prices(tab) == ["for 21", "for 22", "for 28"] and struck(tab) == ["26", "27", "34"]
  }

  for title in ["4 followers", "2 keen sheep", "A black leader"] { tab.click("Buy {title}") }
  expect figures(tab) == ["10", "14", "29"]
}

test "each purchase at a fair takes its button's price, and leaves the others' as they were" {
  set_time_limit(120s)
  var farm = on_night(farm_with([], List.filled(each(1, 6), 1), coins: 990), 4)
  farm.pass_night()
  tab = open_farm(farm)
  offers = prices(tab)
  expect offers.size == 6
  var purse = farm.coins
  for at, offer in offers {
    tab.click(css(".market li:first-child button"))
    purse -= offer.replace("for ", "").to_int() else panic("that's no price")
    expect figures(tab)[2] == purse.with_commas()
    tab.reload()
    expect prices(tab) == offers[at + 1..]
    wait(1s)
  }
}

test "the fair leaves the price of a fence, a lesson and a sale alone" {
  tab = open_farm(on_night(farm_with([[], [], [plain(4)]], [1, 2, 3]), 15))
  go_to(tab, "Nurse Okafor")
  expect tab.texts(css(".lower .price")) == ["for 35"]
  expect tab.texts(css(".sheep-card .price")) == ["for 4", "for +5"]
  for (control, purse) in [(".lower button", "65"), (".train", "61"), (".sell", "66")] {
    tab.click(css(control))
    expect figures(tab)[2] == purse
  }
}

// The program wrote this before there were fairs.
const old_save = `{"seed":1,"night":10,"coins":100,"flock":[`
  + `{"id":0,"nature":{"wariness":0,"ribbon":"red","quirk":"plain","is_black":false},`
  + `"bedroom":"baker"},`
  + `{"id":1,"nature":{"wariness":1,"ribbon":"red","quirk":"plain","is_black":false},`
  + `"bedroom":"baker"},`
  + `{"id":2,"nature":{"wariness":2,"ribbon":"red","quirk":"plain","is_black":false},`
  + `"bedroom":"baker"}],"fences":[1],"news":"calm","market":[{"breed":"leader","sheep":[`
  + `{"wariness":0,"ribbon":"red","quirk":"plain","is_black":false}],"price":40}],"next_id":3}`

test "a game that was saved on a fair day, before there were fairs, opens at the fair's prices" {
  tab = open_save(old_save)
  expect tab.count(css(".lost")) == 0 and figures(tab) == ["10", "3", "100"]
  expect signs(tab) == ["0", "3/8"] and prices(tab) == ["for 32"]
}

test "the market speaks of the fair on the day and the day before, and strikes prices on the day" {
  set_time_limit(120s)
  tab = open_farm(Farm(1))
  for night in 1..=11 {
    swap_farm(tab, market_day(night, [leader]))
    expect figures(tab)[0] == "{night}"
    match night {
      5 | 10 => expect talk_of_fair(tab) == ["Fair day: a fifth off"] and struck(tab) == ["40"]
      4 | 9 => expect talk_of_fair(tab) == ["The fair is tomorrow"] and struck(tab).is_empty()
      else => expect talk_of_fair(tab).is_empty() and struck(tab).is_empty()
    }
  }
}

test "the fair comes with Night 5, even after a reload in the show, and has gone by Night 6" {
  set_time_limit(120s)
  tab = open_farm(market_day(3, [leader]))
  expect talk_of_fair(tab).is_empty()
  play_night(tab)
  expect talk_of_fair(tab) == ["The fair is tomorrow"]
  expect prices(tab)[0] == "for 40" and struck(tab).is_empty()

  tab.click("Lights out")
  wait(1s)
  tab.reload()
  expect figures(tab)[0] == "5" and prices(tab)[0] == "for 32" and struck(tab).size == 6

  play_night(tab)
  expect figures(tab)[0] == "6" and prices(tab)[0] == "for 40"
  expect talk_of_fair(tab).is_empty() and struck(tab).is_empty()
}

test "there are fairs after a win, beside the news, and a new game starts without one" {
  set_time_limit(120s)
  var farm = about_to_win(21)
  for _ in 21..25 { farm.pass_night() }
  tab = open_farm(with_news(farm, :thunder))
  expect figures(tab)[0] == "25" and prices(tab)[0] == "for 32"
  expect tab.texts(css(".notices p"))
    == ["Thunder makes the sheep warier tonight.", "Won in 21 nights. Your best is 21 nights."]

  start_new_game(tab)
  expect prices(tab)[0] == "for 40" and talk_of_fair(tab).is_empty() and struck(tab).is_empty()
}

test "a screen reader is told which price is the fair's, and which the usual one" {
  tab = open_farm(market_day(5, [leader]))
  expect tab.attribute("Buy A bold leader", "aria-description")
    == "32 coins at the fair, usually 40"
  expect tab.texts(css(".market .usual")) == ["Usual price 40"]

  swap_farm(tab, market_day(6, [leader]))
  expect tab.attribute("Buy A bold leader", "aria-description") == "40 coins"
  expect tab.count(css(".market .usual")) == 0
}

test "the last lot is delivered to the pasture with no forecast, and Undo puts it back on offer" {
  tab = open_farm(on_night(stocked(farm_with([ladder(8)], [1]), [leader]), 2))
  expect tab.texts(css(".sheep-card h2")) == ["Pick a sheep to train, sell or move her"]
  expect tab.texts(css(".lower small, .fetch small"))
    == ["Only one rail is left", "The dog finds none that help"]
  expect tab.count(css(".market .effect")) == 1

  go_to(tab, "Pasture")
  expect tab.is_visible("Delivers to the pasture") and tab.count(css(".market .effect")) == 0
  tab.click("Buy A bold leader")
  expect figures(tab)[2] == "60" and signs(tab)[0] == "1"
  expect tab.is_visible("Sold out. The dealer is back tomorrow.")

  tab.click("Undo")
  expect prices(tab) == ["for 40"] and tab.is_enabled("Buy A bold leader")
}
