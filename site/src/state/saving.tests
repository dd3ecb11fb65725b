// Saves that can't be read or made, and the new game that stands in for them.
import json
import test_tabs { BrowserTab, css, open_blank_tab, open_tab, role, wait }

import ../helpers/farms { busy_farm }
import ../helpers/flocks { ladder }
import ../helpers/page {
  figures, go_to, open_farm, open_save, play_night, saved_farm, start_new_game, tells_of_lost_save,
}
import ../helpers/plain_player { played_until }
import ../rules/farm { farm_with }

with test_tabs

test "a first visit speaks of neither a win nor a lost save" {
  tab = open_tab("/")
  expect figures(tab)[0] == "1" and not tells_of_lost_save(tab)
  expect not tab.has_text(css("body"), "Won")
}

test "a save that's cut short is told of until the first deal, and is kept with the best" {
  set_time_limit(120s)
  whole = json.encode(played_until(1, 12))
  damaged = whole.first_bytes(whole.size - 20)
  tab = open_save(damaged)
  tab.store(:local, "best", "15")
  expect figures(tab) == ["1", "8", "45"] and tells_of_lost_save(tab)
  tab.set_frame_rate(1)
  wait(1m)
  expect tells_of_lost_save(tab)
  tab.reload()
  expect tells_of_lost_save(tab)

  tab.click(css(".train"))
  expect not tells_of_lost_save(tab)
  tab.reload()
  expect figures(tab) == ["1", "8", "41"] and not tells_of_lost_save(tab)
  expect tab.stored(:local, "farm.unread") == damaged
  tab.click("How to play")
  expect tab.is_visible("Your best is 15 nights.")
}

test "the page tells of a lost save just when it can't read it, and keeps the text" {
  set_time_limit(240s)
  whole = json.encode(farm_with([ladder(12)], [1]))
  save: Text = each(
    whole,
    " {whole}\n",
    "",
    "null",
    "[]",
    "baa",
    `{"coins":-5}`,
    whole.first_bytes(whole.size - 1),
    "{whole}]",
    whole.replace(`"coins":100`, `"coins":-1`),
    whole.replace(`"id":1,`, `"id":0,`),
    whole.replace("baker", "butcher"),
  )
  is_lost = save.trim() != whole
  tab = open_save(save)
  expect figures(tab) == (if is_lost { ["1", "8", "45"] } else { ["1", "12", "100"] })
  expect tells_of_lost_save(tab) == is_lost and tab.stored(:local, "farm") == save

  tab.click("Lights out")
  expect not tells_of_lost_save(tab)
  expect tab.stored(:local, "farm.unread") == (if is_lost { some(save) } else { none })
}

type Beginning = deal | undone_deal | night | new_game | deal_in_other_tab | deal_that_isnt_saved

test "word of a lost save lasts until play begins, however it begins" {
  set_time_limit(240s)
  tab = open_save("baa")
  go_to(tab, "Pasture")
  go_to(tab, "Mrs Crumb")
  tab.click("Mute")
  tab.click("How to play")
  tab.click("Back to the flock")
  expect tells_of_lost_save(tab)

  beginning = each(Beginning.all)
  match beginning {
    :deal => tab.click("Buy A bold leader")
    :undone_deal => {
      tab.click(css(".sell"))
      tab.click("Undo")
    }
    :night => play_night(tab)
    :new_game => start_new_game(tab)
    :deal_in_other_tab => open_tab("/").click(css(".train"))
    :deal_that_isnt_saved => {
      tab.set_storage_full(true)
      tab.click(css(".train"))
    }
  }

  expect not tells_of_lost_save(tab)

  // Where nothing could be saved, the damaged text is still there to be told of.
  is_unsaved = beginning == :deal_that_isnt_saved
  tab.reload()
  expect tells_of_lost_save(tab) == is_unsaved
  expect tab.stored(:local, if is_unsaved { "farm" } else { "farm.unread" }) == "baa"
}

test "a save that's damaged under an open tab is told of only if the page opens on it" {
  set_time_limit(120s)
  tab = open_save("baa")
  tab.click(css(".train"))
  tab.store(:local, "farm", "moo")
  expect figures(tab) == ["1", "8", "41"] and not tells_of_lost_save(tab)

  tab.reload()
  expect figures(tab) == ["1", "8", "45"] and tells_of_lost_save(tab)
  tab.click(css(".train"))
  expect tab.stored(:local, "farm.unread") == "baa" and tab.stored(:local, "farm.unread.2") == "moo"
}

test "the game goes on when nothing can be saved" {
  tab = open_farm(Farm(1))
  tab.set_storage_full(true)
  tab.click(css(".train"))
  tab.click("Lights out")
  tab.click("Skip to morning")
  tab.click("Start the next day")
  expect figures(tab) == ["2", "8", "86"]
}

// Each lot's name, description, forecast and price.
fn lots(tab: BrowserTab) -> List<Text> { tab.texts(css(".market li")) }

test "a new player's first market is the same after a reload, in another tab, and after Undo" {
  set_time_limit(120s)
  tab = open_tab("/")
  first = lots(tab)
  expect not first.is_empty()
  for _ in 0..10 {
    tab.reload()
    expect lots(tab) == first
  }

  expect lots(open_tab("/")) == first
  tab.click("Buy A bold leader")
  tab.click("Undo")
  expect lots(tab) == first
}

test "the market that stands in for a save that's cut short is the same after each reload" {
  set_time_limit(120s)
  whole = json.encode(busy_farm())
  damaged = whole.first_bytes(whole.size - 20)
  tab = open_save(damaged)
  tab.store(:local, "best", "19")
  first = lots(tab)
  for _ in 0..10 {
    tab.reload()
    expect lots(tab) == first and tells_of_lost_save(tab)
  }

  tab.click("Buy A bold leader")
  expect not tells_of_lost_save(tab) and tab.stored(:local, "farm.unread") == damaged
  tab.click("How to play")
  expect tab.is_visible("Your best is 19 nights.")
}

type Opening = nothing_saved | unreadable | cleared | damaged_later | good_save
type Doing = nothing | deal | undone_deal | night | new_game

test "however a day was reached, every tab and every reload offers the lots that are on the screen" {
  set_time_limit(120s)
  opening = each(Opening.all)
  tab = match opening {
    :unreadable => open_save("baa")
    :good_save => open_farm(busy_farm())
    else => open_tab("/")
  }

  if opening is :cleared | :damaged_later { tab.click(css(".train")) }
  if opening == :cleared {
    for key in tab.stored_keys(:local) { tab.store(:local, key, none) }
  } else if opening == :damaged_later {
    tab.store(:local, "farm", "baa")
    tab.reload()
  }

  wait(1s)
  match each(Doing.all) {
    :nothing => {}
    :deal => tab.click("Buy A bold leader")
    :undone_deal => {
      tab.click("Buy A bold leader")
      tab.click("Undo")
    }
    :night => play_night(tab)
    :new_game => start_new_game(tab)
  }

  // A reload looks into the first bedroom, and the forecasts are for the one on the stage.
  go_to(tab, "Mrs Crumb")
  offered = lots(tab)
  expect lots(open_tab("/")) == offered and lots(tab) == offered
  tab.reload()
  expect lots(tab) == offered
}

// Makes a deal, so that the game is saved.
fn seed_played(tab: BrowserTab) -> u32 {
  tab.click(css(".train"))
  saved_farm(tab).seed
}

test "no game is a replay, whether it follows a lost save or New game, or is another browser's" {
  tab = open_tab("/")
  var seeds = Set.of([seed_played(tab), seed_played(open_tab("/", browser: "phone"))])
  for _ in 0..2 {
    tab.store(:local, "farm", "baa")
    tab.reload()
    seeds.add(seed_played(tab))
  }

  for _ in 0..2 {
    start_new_game(tab)
    seeds.add(seed_played(tab))
  }

  expect seeds.size == 6
}

test "with storage full, a first visit has no warning, and a deal that's lost keeps its market" {
  tab = open_blank_tab()
  tab.set_storage_full(true)
  tab.visit("/")
  expect tab.texts(role(:alert)).all(it => it.is_empty())

  tab.set_storage_full(false)
  tab.reload()
  first = lots(tab)
  tab.set_storage_full(true)
  tab.click("Buy A bold leader")
  expect tab.texts(role(:alert)).any(it => not it.is_empty())
  tab.reload()
  expect lots(tab) == first
}

test "if two tabs open at once, the one whose seed was overwritten plays the other's game" {
  tab = open_tab("/")
  tab.store(:local, "spare_seed", "7")
  expect lots(tab) == lots(open_tab("/"))
  expect seed_played(tab) == 7
}
