import test_tabs { BrowserTab, css }

import ../helpers/farms { about_to_win }
import ../helpers/flocks { ladder }
import ../helpers/page { figures, open_farm, swap_farm }
import ../helpers/screens { Screen, fits, narrowest, phone }
import ../rules/farm { Farm, farm_with, on_night, with_news }

with test_tabs

test "the news says what's different tonight, and the client's terms follow it" {
  tab = open_farm(with_news(farm_with([ladder(10)], [1]), :espresso(:baker)))
  expect tab.texts(css(".news"))
    == ["Mrs Crumb had an espresso: 2 more sheep tonight, for double the fee."]
  expect tab.texts(css(".terms"))
    == ["Mrs Crumb pays 90 coins for a run of 10. The fence is as low as it goes."]
}

test "the page stays muted after a reload" {
  tab = open_farm(farm_with([], [1]))
  tab.click("Mute")
  tab.reload()
  expect tab.is_visible("Unmute")
}

// The purse's figure and the four buttons are whole, and apart.
fn expect_whole_bar(tab: BrowserTab, width: Int) {
  boxes = tab.bounding_boxes(css(".purse dd, .top button"))
  expect boxes.size == 5 and not tab.overflows_horizontally(css("html"))
  expect not tab.overflows_horizontally(css(".top .buttons, .purse, .purse dd, .top button"))
  for at, box in boxes {
    expect 0.0 <= box.x and box.x + box.width <= F64(width)
    expect boxes[..at].all(it => not it.overlaps(box))
  }
}

test "the purse and all four buttons are whole on the narrowest touch screen" {
  set_time_limit(120s)
  (coins, figure) = each((600, "600"), (1234, "1,234"), (12_345, "12,345"), (999_999, "999,999"))
  tab = open_farm(on_night(farm_with([ladder(8)], [1], coins), 2), phone(320, 568))
  expect figures(tab)[2] == figure
  expect ["Mute", "How to play", "Undo", "Lights out"].all(it => fits(tab, narrowest, it))
  expect_whole_bar(tab, 320)
}

test "the bar is whole at any width, by touch or mouse, with any purse below a million" {
  set_time_limit(240s)
  tab = open_farm(Farm(1), Screen { width: 320, height: 568, has_touch: each(true, false) })
  for coins in [0, 9999, 999_999] {
    swap_farm(tab, farm_with([ladder(8)], [1], coins))

    // The styles change at multiples of 20 pixels, and are tightest just there.
    for width in 320..=1000 by 20 {
      tab.resize(width, 568)
      expect_whole_bar(tab, width)
    }
  }
}

test "a calm night's news says what to aim for, until the game is won" {
  tab = open_farm(on_night(farm_with([], [1]), 2))
  expect tab.texts(css(".notices p")) == ["A calm night. Get all six houses asleep at once to win."]

  var won = about_to_win(21)
  won.pass_night()
  swap_farm(tab, with_news(won, :calm))
  expect figures(tab)[0] == "22"
  expect tab.texts(css(".notices p"))
    == ["A calm night.", "Won in 21 nights. Your best is 21 nights."]
}
