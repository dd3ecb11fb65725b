import test_tabs { css }

import ../helpers/farms { about_to_win }
import ../helpers/flocks { ladder }
import ../helpers/page { figures, open_farm, swap_farm }
import ../rules/farm { farm_with, on_night, with_news }

with test_tabs

test "the news says what's different tonight, and the client's terms follow it" {
  tab = open_farm(with_news(farm_with([ladder(10)], [1]), :espresso(:baker)))
  expect tab.texts(css(".news"))
    == ["Mrs Crumb had an espresso: 2 more sheep tonight, for double the fee."]
  expect tab.texts(css(".terms"))
    == ["Mrs Crumb pays 90 coins for a run of 10. The fence is as low as it goes."]
}

test "the page stays muted after a reload" {
  tab = open_farm(farm_with([], [1]))
  tab.click("Mute")
  tab.reload()
  expect tab.is_visible("Unmute")
}

test "a calm night's news says what to aim for, until the game is won" {
  tab = open_farm(on_night(farm_with([], [1]), 2))
  expect tab.texts(css(".notices p")) == ["A calm night. Get all six houses asleep at once to win."]

  var won = about_to_win(21)
  won.pass_night()
  swap_farm(tab, with_news(won, :calm))
  expect figures(tab)[0] == "22"
  expect tab.texts(css(".notices p"))
    == ["A calm night.", "Won in 21 nights. Your best is 21 nights."]
}
