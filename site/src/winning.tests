// What the page says of a win, and of the player's best.
import test_tabs { BrowserTab, css, open_tab, role, wait }

import ./helpers/farms { about_to_win }
import ./helpers/flocks { ladder }
import ./helpers/page { figures, go_to, open_farm, play_night, signs, start_new_game, swap_farm }
import ./helpers/screens { fits, narrowest, resize_to }
import ./rules/farm { farm_with, with_news }
import ./rules/street { House, News }
import ./words

with test_tabs

test "a quiet street wins the game once, and sets a best to beat" {
  set_time_limit(120s)
  tab = open_farm(farm_with(House.all.map(house => ladder(house.goal)), [1, 1, 1, 1, 1, 1]))
  tab.click("Lights out")
  expect tab.count(css(".victory")) == 0
  tab.click("Skip to morning")
  expect tab.texts(css(".victory p"))
    == ["You did it in 1 night, and 534 sheep jumped tonight. Your best is 1 night."]

  tab.click("Start the next day")
  tab.click("Lights out")
  tab.click("Skip to morning")
  expect tab.count(css(".victory")) == 0

  start_new_game(tab)
  expect tab.is_visible("Lights out") and figures(tab) == ["1", "8", "45"]
  tab.click("How to play")
  expect tab.is_visible("Your best is 1 night.")
}

test "the best is the fewer of the old one's nights and this game's" {
  set_time_limit(120s)
  (earlier, best) = each((1, "1 night"), (5, "2 nights"))
  var farm = farm_with(House.all.map(house => ladder(house.goal)), [1, 1, 1, 1, 1, 2], coins: 999)
  farm.pass_night()
  farm.make(:lower_fence(:countess))
  tab = open_farm(farm)
  tab.store(:local, "best", "{earlier}")
  tab.click("Lights out")
  tab.click("Skip to morning")
  expect tab.has_text(css(".victory"), "Your best is {best}.")
}

// The pieces of the page that speak of a win or a best.
fn talk_of_winning(tab: BrowserTab) -> List<Text> {
  tab.texts(css("p, h2, span"))
    .filter(text => ["Won", "best", "lane slept"].any(it => text.contains(it)))
}

test "a win is told after a reload in the winning night, and on the day after that" {
  set_time_limit(120s)
  tab = open_farm(about_to_win(20))
  tab.click("Lights out")
  wait(2s)
  expect talk_of_winning(tab).is_empty()

  tab.reload()
  var next_day = about_to_win(20)
  next_day.pass_night()
  expect figures(tab)[0] == "21" and tab.is_visible(words.bulletin(next_day))
  expect talk_of_winning(tab) == ["Won in 20 nights. Your best is 20 nights."]

  play_night(tab)
  expect figures(tab)[0] == "22"
  expect talk_of_winning(tab) == ["Won in 20 nights. Your best is 20 nights."]
}

test "a win is told beside an older best, fits a phone, and goes with a new game" {
  set_time_limit(120s)
  tab = open_farm(about_to_win(20))
  tab.store(:local, "best", "15")
  play_night(tab)
  expect talk_of_winning(tab) == ["Won in 20 nights. Your best is 15 nights."]

  resize_to(tab, narrowest)
  expect fits(tab, narrowest, css(".won")) and fits(tab, narrowest, "Lights out")
  expect not tab.overflows_horizontally(css("html"))

  start_new_game(tab)
  expect talk_of_winning(tab).is_empty()
  tab.click("How to play")
  expect tab.is_visible("Your best is 15 nights.")
}

type Waking = next_day | reload_at_night | reload_at_morning | other_tab

// Plays a night, and returns a tab that shows the day after it.
fn wake(tab: BrowserTab, how: Waking) -> BrowserTab {
  tab.click("Lights out")
  if how is :next_day | :reload_at_morning { tab.click("Skip to morning") }
  match how {
    :next_day => tab.click("Start the next day")
    :reload_at_night | :reload_at_morning => tab.reload()
    :other_tab => {
      other = open_tab("/")
      other.set_frame_rate(5)
      tab.close()
      return other
    }
  }

  tab
}

test "however a day is reached, it tells of a win just if there has been one, and of the first" {
  set_time_limit(240s)
  how = each(Waking.all)

  // The first three nights are calm, and on the first the Countess is one sheep short.
  var farm = about_to_win(1)
  farm.make(:move([533], none))
  var tab = wake(open_farm(farm), how)
  expect figures(tab)[0] == "2" and talk_of_winning(tab).is_empty()

  go_to(tab, "The Countess")
  tab.click("Fetch 1 from the pasture")
  expect signs(tab)[6] == "300/300" and talk_of_winning(tab).is_empty()

  // The whole lane sleeps on nights 2 and 3. Neither a later night nor a deal changes the line.
  for night in 3..=5 {
    tab = wake(tab, how)
    expect figures(tab)[0] == "{night}"
    expect talk_of_winning(tab) == ["Won in 2 nights. Your best is 2 nights."]
    if night == 4 { tab.click(css(".market li:first-child button")) }
    expect talk_of_winning(tab) == ["Won in 2 nights. Your best is 2 nights."]
  }
}

test "a won game's best is never worse than itself, even if the saved one has gone" {
  set_time_limit(120s)
  (saved_best, best) = each((none, 20), (some("damaged"), 20), (some("25"), 20), (some("19"), 19))
  var farm = about_to_win(20)
  farm.pass_night()
  tab = open_farm(farm)
  tab.store(:local, "best", saved_best)
  expect talk_of_winning(tab) == ["Won in 20 nights. Your best is {best} nights."]
}

test "a win stands beside each kind of news, on a phone and on a wide screen" {
  set_time_limit(120s)
  width = each(320, 980)
  var farm = about_to_win(1)
  farm.pass_night()
  tab = open_farm(farm)
  tab.resize(width, 568)
  for news in [News.calm, :full_moon, :thunder, :espresso(:captain), :cocoa(:countess)] {
    day = with_news(farm, news)
    swap_farm(tab, day)
    expect talk_of_winning(tab) == ["Won in 1 night. Your best is 1 night."]
    expect tab.texts(css(".news")) == [words.bulletin(day)]
    expect not tab.bounding_box(css(".won")).overlaps(tab.bounding_box(css(".news")))
    expect not tab.overflows_horizontally(css("html"))
  }
}

test "the help doesn't give a win away while its night is playing" {
  tab = open_farm(about_to_win(20))
  tab.click("Lights out")
  wait(2s)
  tab.click("How to play")
  expect talk_of_winning(tab).is_empty()
}

test "all through the winning night, the page says of winning just what it said that evening" {
  set_time_limit(120s)
  (saved_best, best) = each((none, 20), (some("25"), 20), (some("15"), 15))
  tab = open_farm(about_to_win(20))
  tab.store(:local, "best", saved_best)
  tab.click("How to play")
  that_evening = talk_of_winning(tab)
  expect that_evening
    == (if saved_best is some(nights) { ["Your best is {nights} nights."] } else { [] })

  tab.click("Back to the flock")
  tab.click("Lights out")
  tab.click("How to play")
  for _ in 0..4 {
    expect talk_of_winning(tab) == that_evening
    wait(1s)
  }

  tab.click("Back to the flock")
  tab.click("Skip to morning")
  expect tab.has_text(css(".victory"), "Your best is {best} nights.")
  tab.click("How to play")
  expect tab.has_text(role(:dialog), "Your best is {best} nights.")
}
