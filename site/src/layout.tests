// What fits on a small screen, and what is brought into view there.
import test_tabs { BrowserTab, becomes_true, css, in_row, role, wait }

import ./helpers/canvas { stage }
import ./helpers/farms { about_to_win, countess_stalled, market_day }
import ./helpers/flocks { ladder, plain, superstitious }
import ./helpers/page {
  figures, go_to, open_farm, open_save, prices, struck, swap_farm, tells_of_lost_save,
}
import ./helpers/plain_player { played_until }
import ./helpers/screens { Screen, fits, is_in_view, narrowest, phone, resize_to, scroll_page_to }
import ./rules/farm { Farm, farm_with, on_night, stocked }
import ./rules/market { Lot }
import ./rules/sheep { Nature }
import ./rules/street { House }

with test_tabs

// The purse's figure and the four buttons are whole, and apart.
fn expect_whole_bar(tab: BrowserTab, width: Int) {
  boxes = tab.bounding_boxes(css(".purse dd, .top button"))
  expect boxes.size == 5 and not tab.overflows_horizontally(css("html"))
  expect not tab.overflows_horizontally(css(".top .buttons, .purse, .purse dd, .top button"))
  for at, box in boxes {
    expect 0.0 <= box.x and box.x + box.width <= F64(width)
    expect boxes[..at].all(it => not it.overlaps(box))
  }
}

test "the page and its bar fit each screen that it opens on, in mid-game and with any purse" {
  set_time_limit(240s)
  screen = each(
    phone(320, 568),
    narrowest,
    Screen { width: 320, height: 700, pixel_ratio: 2.0 },
    Screen { width: 322, height: 700 },
    Screen { width: 360, height: 700, pixel_ratio: 3.0 },
    Screen { width: 360, height: 740 },
    Screen { width: 400, height: 700 },
    Screen { width: 979, height: 700 },
    Screen { width: 980, height: 700 },
  )

  purses = [
    (0, "0"), (600, "600"), (1234, "1,234"), (12_345, "12,345"), (99_999, "99,999"),
    (999_999, "999,999"),
  ]
  parts = [css(".purse"), "Mute", "How to play", "Undo", "Lights out"]
  tab = open_farm(played_until(1, 12), screen)
  expect_whole_bar(tab, screen.width)
  expect parts.all(it => fits(tab, screen, it))

  // The first night's news is longer than the second's.
  for night in [1, 2] {
    for (coins, figure) in purses {
      swap_farm(tab, on_night(farm_with([ladder(8)], [1], coins), night))
      expect figures(tab)[2] == figure and parts.all(it => fits(tab, screen, it))
      expect_whole_bar(tab, screen.width)
    }
  }
}

test "the bar is whole at any width, by touch or mouse, with any purse below a million" {
  set_time_limit(240s)
  tab = open_farm(Farm(1), Screen { width: 320, height: 568, has_touch: each(true, false) })
  for coins in [0, 9999, 999_999] {
    swap_farm(tab, farm_with([ladder(8)], [1], coins))

    // The styles change at multiples of 20 pixels, and are tightest just there.
    for width in 320..=1000 by 20 {
      tab.resize(width, 568)
      expect_whole_bar(tab, width)
    }
  }
}

test "on the narrowest phone, each house has a name that fits its plot" {
  set_time_limit(120s)
  tab = open_farm(if each(true, false) { countess_stalled() } else { Farm(1) })
  expect tab.texts(css(".plot .short")).is_empty()

  resize_to(tab, narrowest)
  names = ["Pasture", "Crumb", "Tobias", "Okafor", "Brine", "Amari", "Countess"]
  counts = tab.bounding_boxes(css(".plot b"))
  for at, name in names {
    label = css(".plot .short", text: name)
    expect tab.is_visible(label) and fits(tab, narrowest, label)
    expect tab.bounding_box(label).height >= 10.0
      and not tab.bounding_box(label).overlaps(counts[at])
  }

  expect tab.name_of(css("button.plot:nth-child(2)")).starts_with("Mrs Crumb")
}

// A menu is animated as it opens, and has its full size by this time.
const menu_opening = 400ms

// Opens a panel's menu, with all of its six entries in view.
fn expect_whole_menu(tab: BrowserTab, panel: Str) {
  tab.click(css("{panel} .send"))
  wait(menu_opening)
  expect fits(tab, narrowest, role(:menu)) and not tab.overflows_horizontally(css("html"))
  menu = tab.bounding_box(role(:menu))
  forecasts = tab.bounding_boxes(css("[role=menuitem] .effect"))
  expect forecasts.size == 6
  expect forecasts.all(it => it.x + it.width <= menu.x + menu.width)
  expect forecasts.all(it => it.y + it.height <= menu.y + menu.height)
  tab.press("escape")
}

test "on the narrowest phone, the round-up, a menu and the Tonight column are whole" {
  set_time_limit(120s)
  tab = open_farm(countess_stalled())
  go_to(tab, "The Countess")
  resize_to(tab, narrowest)
  tab.hover("Round up the lane")
  expect fits(tab, narrowest, "Round up the lane") and fits(tab, narrowest, css(".round-up small"))
  expect_whole_menu(tab, ".sheep-card")

  tab.type(css(".book input[type=search]"), "Barbara IV")
  wait(1s)
  tab.click(in_row("Barbara IV", role(:checkbox)))
  book = tab.bounding_box(css(".book .rows"))
  for cell in [css("th", text: "Tonight"), css("td", text: "closest to going")] {
    box = tab.bounding_box(cell)
    expect fits(tab, narrowest, cell) and box.x + box.width <= book.x + book.width
  }

  expect_whole_menu(tab, ".book")
}

test "a long forecast wraps, so that its menu fits the narrowest phone" {
  set_time_limit(120s)
  groups = House.all.map(house => ladder(house.goal))
  tab = open_farm(farm_with([List<Nature>()] + groups[1..], [1, 1, 1, 1, 1, 1]))
  go_to(tab, "The Countess")
  resize_to(tab, narrowest)
  tab.click("Select all rows shown")
  tab.click(css(".book .send"))
  expect tab.texts(role(:menuitem))[1] == "Mrs Crumb Count 0 → 8, asleep, settles 4 others"
  expect fits(tab, narrowest, role(:menu)) and fits(tab, narrowest, role(:menuitem, "Mrs Crumb"))
}

test "word of a lost save is in view on the narrowest phone, with the news" {
  tab = open_save("baa")
  resize_to(tab, narrowest)
  expect tells_of_lost_save(tab)
  expect [css(".lost"), css(".news"), "Lights out"].all(it => fits(tab, narrowest, it))
  expect not tab.overflows_horizontally(css("html"))
}

test "on the narrowest phone, the fair's line, both prices and the button are whole" {
  set_time_limit(120s)
  keen = Lot.of(:keen, List.filled(23, plain(10)) + List.filled(4, plain(20)))
  tab = open_farm(on_night(stocked(farm_with([], List.filled(6, 1), coins: 600), [keen]), 20))
  resize_to(tab, narrowest)
  tab.hover("Buy 27 keen sheep")
  expect prices(tab) == ["for 159"] and struck(tab) == ["198"]
  parts = [css(".fair"), css(".market s"), css(".market .price"), "Buy 27 keen sheep"]
  expect parts.all(it => fits(tab, narrowest, it)) and not tab.overflows_horizontally(css("html"))

  usual = tab.bounding_box(css(".market s"))
  for neighbour in [css(".market li div"), "Buy 27 keen sheep"] {
    expect not usual.overlaps(tab.bounding_box(neighbour))
  }
}

test "on a phone, the usual price leaves room for a lot's longest word" {
  spooked = Lot.of(:superstitious, List.filled(53, superstitious(50)))
  tab = open_farm(market_day(5, [spooked]))
  tab.resize(each(320, 400), 568)
  expect struck(tab) == ["133"] and not tab.overflows_horizontally(css(".market li div"))
}

test "Lights out brings the whole picture into view, and Enter leads on to the next day" {
  set_time_limit(240s)
  screen =
    each(phone(844, 390), phone(568, 320), phone(375, 553), Screen { width: 960, height: 600 })

  farm = on_night(farm_with([ladder(8)], List.filled(each(1, 6), 1)), 2)
  tab = open_farm(farm, screen)
  if each(false, true) { tab.hover(css(".market h2")) }
  tab.click("Lights out")
  wait(1s)
  expect is_in_view(tab, screen, stage())

  tab.press("enter")
  expect tab.is_visible("The morning after")
  wait(1s)
  tab.press("enter")
  expect figures(tab)[0] == "3" and tab.is_visible("Market")
}

fn victory() -> Text { css("h2", text: "The whole lane slept!") }

test "the win is in view in the morning, whether its night was watched or skipped" {
  set_time_limit(240s)
  screen = each(phone(320, 568), phone(375, 553), phone(390, 664), phone(844, 390))
  tab = open_farm(about_to_win(21), screen)
  tab.click("Lights out")
  if each(true, false) { tab.click("Skip to morning") }
  expect becomes_true(2m, () => tab.is_visible("The morning after"))
  wait(1s)
  expect is_in_view(tab, screen, victory())

  tab.click("Start the next day")
  expect figures(tab)[0] == "22"
}

test "on any screen, from anywhere on the page, the night shows its picture and then its win" {
  set_time_limit(240s)

  // The bottom bar goes at 980 pixels, and the page stops growing at 1,320.
  (width, has_touch) = (each(320, 640, 979, 980, 1400), each(true, false))
  tab = open_farm(about_to_win(21), Screen { width, height: 320, has_touch })
  for height in [320, 480, 700] {
    screen = Screen { width, height, has_touch }
    tab.resize(width, height)
    for scrolled in [0.0, 250.0, 9999.0] {
      swap_farm(tab, about_to_win(21))
      tab.focus("Lights out")
      scroll_page_to(tab, scrolled)
      tab.press("enter")
      for _ in 0..2 {
        expect is_in_view(tab, screen, stage())
        wait(1s)
      }

      // The player may look round the page while the night plays.
      scroll_page_to(tab, scrolled)
      tab.press("enter")
      wait(1s)
      expect is_in_view(tab, screen, victory())
      tab.press("enter")
      expect figures(tab)[0] == "22"
    }
  }
}
