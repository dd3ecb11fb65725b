import json
import test_tabs { BrowserTab, css, in_row, open_blank_tab, open_tab, role, wait }

import ./helpers/farms { busy_farm }
import ./helpers/flocks { ladder, plain }
import ./helpers/page {
  figures, go_to, open_farm, open_save, play_night, saved_farm, start_new_game, swap_farm,
  tells_of_lost_save,
}
import ./rules/farm { Farm, farm_with }

with test_tabs

type Elsewhere = deal | night | new_game

test "no control changes a game that the tab isn't showing, and the tab catches up" {
  set_time_limit(240s)
  control = each(
    "Buy A bold leader",
    css(".train"),
    css(".sell"),
    css(".lower button"),
    css(".fetch button"),
    css(".dismiss button"),
    "Round up the lane",
    "Lights out",
  )
  var newer = busy_farm()
  match each(Elsewhere.deal, Elsewhere.night, Elsewhere.new_game) {
    :deal => newer.make(:train([3]))
    :night => newer.pass_night()
    :new_game => newer = Farm(2)
  }

  tab = open_farm(busy_farm())
  tab.store(:local, "farm", json.encode(newer), is_heard: false)
  tab.click(control)
  expect saved_farm(tab) == newer
  expect figures(tab) == ["{newer.night}", "{newer.flock.size}", "{newer.coins}"]
  expect tab.is_visible("Another tab has played on, so that wasn’t done.")
}

test "however a button is pressed twice, it deals only in the sheep or the lot that it showed" {
  set_time_limit(240s)

  // After each of these, another sheep is the closest, or another lot is first in the market.
  control = each(css(".train"), css(".sell"), css(".market li:first-child button"))
  start = farm_with([[plain(0), plain(2), plain(30)]], [1], coins: 500)
  tab = open_farm(start)
  tab.click(control)
  after_one_press = tab.stored(:local, "farm")
  expect after_one_press != json.encode(start)

  swap_farm(tab, start)
  wait(1s)
  if each(true, false) {
    tab.double_click(control)
  } else {
    tab.press_in(control, "enter")
    tab.press("enter")
  }

  expect tab.stored(:local, "farm") == after_one_press
}

test "a new game looks as it would in a fresh tab, whichever tab starts it" {
  set_time_limit(120s)
  tab = open_farm(farm_with([ladder(8), ladder(5)], [1, 1]))
  (client, leader) = each(("Mrs Crumb", "Agnes"), ("Young Tobias", "Hazel"))
  go_to(tab, client)
  tab.type(css(".book input[type=search]"), "red")
  wait(1s)
  tab.click(in_row(leader, role(:checkbox)))

  starter = if each(true, false) { tab } else { open_tab("/") }
  start_new_game(starter)
  wait(1s)
  afterward = (tab.screen(), tab.value(css(".book input[type=search]")))
  tab.reload()
  expect afterward == (tab.screen(), "")
}

// Each lot's name, description, forecast and price.
fn lots(tab: BrowserTab) -> List<Text> { tab.texts(css(".market li")) }

test "a new player's first market is the same after a reload, in another tab, and after Undo" {
  set_time_limit(120s)
  tab = open_tab("/")
  first = lots(tab)
  expect not first.is_empty()
  for _ in 0..10 {
    tab.reload()
    expect lots(tab) == first
  }

  expect lots(open_tab("/")) == first
  tab.click("Buy A bold leader")
  tab.click("Undo")
  expect lots(tab) == first
}

test "the market that stands in for a save that's cut short is the same after each reload" {
  set_time_limit(120s)
  whole = json.encode(busy_farm())
  damaged = whole.first_bytes(whole.size - 20)
  tab = open_save(damaged)
  tab.store(:local, "best", "19")
  first = lots(tab)
  for _ in 0..10 {
    tab.reload()
    expect lots(tab) == first and tells_of_lost_save(tab)
  }

  tab.click("Buy A bold leader")
  expect not tells_of_lost_save(tab) and tab.stored(:local, "farm.unread") == damaged
  tab.click("How to play")
  expect tab.is_visible("Your best is 19 nights.")
}

type Opening = nothing_saved | unreadable | cleared | damaged_later | good_save
type Doing = nothing | deal | undone_deal | night | new_game

test "however a day was reached, every tab and every reload offers the lots that are on the screen" {
  set_time_limit(120s)
  opening = each(Opening.all)
  tab = match opening {
    :unreadable => open_save("baa")
    :good_save => open_farm(busy_farm())
    else => open_tab("/")
  }

  if opening is :cleared | :damaged_later { tab.click(css(".train")) }
  if opening == :cleared {
    for key in tab.stored_keys(:local) { tab.store(:local, key, none) }
  } else if opening == :damaged_later {
    tab.store(:local, "farm", "baa")
    tab.reload()
  }

  wait(1s)
  match each(Doing.all) {
    :nothing => {}
    :deal => tab.click("Buy A bold leader")
    :undone_deal => {
      tab.click("Buy A bold leader")
      tab.click("Undo")
    }
    :night => play_night(tab)
    :new_game => start_new_game(tab)
  }

  // A reload looks into the first bedroom, and the forecasts are for the one on the stage.
  go_to(tab, "Mrs Crumb")
  offered = lots(tab)
  expect lots(open_tab("/")) == offered and lots(tab) == offered
  tab.reload()
  expect lots(tab) == offered
}

// Makes a deal, so that the game is saved.
fn seed_played(tab: BrowserTab) -> u32 {
  tab.click(css(".train"))
  saved_farm(tab).seed
}

test "no game is a replay, whether it follows a lost save or New game, or is another browser's" {
  tab = open_tab("/")
  var seeds = Set.of([seed_played(tab), seed_played(open_tab("/", browser: "phone"))])
  for _ in 0..2 {
    tab.store(:local, "farm", "baa")
    tab.reload()
    seeds.add(seed_played(tab))
  }

  for _ in 0..2 {
    start_new_game(tab)
    seeds.add(seed_played(tab))
  }

  expect seeds.size == 6
}

test "with storage full, a first visit has no warning, and a deal that's lost keeps its market" {
  tab = open_blank_tab()
  tab.set_storage_full(true)
  tab.visit("/")
  expect tab.texts(role(:alert)).all(it => it.is_empty())

  tab.set_storage_full(false)
  tab.reload()
  first = lots(tab)
  tab.set_storage_full(true)
  tab.click("Buy A bold leader")
  expect tab.texts(role(:alert)).any(it => not it.is_empty())
  tab.reload()
  expect lots(tab) == first
}

test "if two tabs open at once, the one whose seed was overwritten plays the other's game" {
  tab = open_tab("/")
  tab.store(:local, "spare_seed", "7")
  expect lots(tab) == lots(open_tab("/"))
  expect seed_played(tab) == 7
}
