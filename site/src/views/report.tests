import test_tabs { becomes_true, css, wait }

import ../helpers/canvas { stage }
import ../helpers/farms { about_to_win }
import ../helpers/flocks { ladder, leaders }
import ../helpers/page { figures, go_to, open_farm, signs, swap_farm }
import ../helpers/screens { Screen, is_in_view, phone, scroll_page_to }
import ../rules/farm { farm_with, on_night, with_news }

with test_tabs

test "a stalled night names the closest sheep, and pays only Gran's allowance" {
  tab = open_farm(farm_with([ladder(9)[1..].list()], [1]))
  tab.click("Lights out")
  tab.click("Skip to morning")
  expect tab.texts(css(".report li"))
    == ["Mrs Crumb Awake at 0 of 8 Agnes is closest to going. She must see 1 jump, and sees none."]
  expect tab.texts(css(".accounts dd")) == ["+0", "+15", "115"]
  expect tab.count(css(".newcomer")) == 0
}

test "partway through the night, each line and bar shows its own count so far" {
  tab = open_farm(farm_with([ladder(2), ladder(20)], [1, 1]))
  tab.click("Lights out")
  expect becomes_true(5s, () => tab.has_text(css(".report"), "4 of 20"))
  expect tab.texts(css(".outcome")) == ["Awake at 2 of 8", "4 of 20"]
  whole = tab.bounding_boxes(css(".bar"))[0].width
  expect tab.bounding_boxes(css(".bar div")).map(it => (100.0 * it.width / whole).round())
    == [25.0, 20.0]
}

test "Lights out brings the whole picture into view, and Enter leads on to the next day" {
  set_time_limit(240s)
  screen =
    each(phone(844, 390), phone(568, 320), phone(375, 553), Screen { width: 960, height: 600 })

  farm = on_night(farm_with([ladder(8)], List.filled(each(1, 6), 1)), 2)
  tab = open_farm(farm, screen)
  if each(false, true) { tab.hover(css(".market h2")) }
  tab.click("Lights out")
  wait(1s)
  expect is_in_view(tab, screen, stage())

  tab.press("enter")
  expect tab.is_visible("The morning after")
  wait(1s)
  tab.press("enter")
  expect figures(tab)[0] == "3" and tab.is_visible("Market")
}

fn victory() -> Text { css("h2", text: "The whole lane slept!") }

test "the win is in view in the morning, whether its night was watched or skipped" {
  set_time_limit(240s)
  screen = each(phone(320, 568), phone(375, 553), phone(390, 664), phone(844, 390))
  tab = open_farm(about_to_win(21), screen)
  tab.click("Lights out")
  if each(true, false) { tab.click("Skip to morning") }
  expect becomes_true(2m, () => tab.is_visible("The morning after"))
  wait(1s)
  expect is_in_view(tab, screen, victory())

  tab.click("Start the next day")
  expect figures(tab)[0] == "22"
}

test "on any screen, from anywhere on the page, the night shows its picture and then its win" {
  set_time_limit(240s)

  // The bottom bar goes at 980 pixels, and the page stops growing at 1,320.
  (width, has_touch) = (each(320, 640, 979, 980, 1400), each(true, false))
  tab = open_farm(about_to_win(21), Screen { width, height: 320, has_touch })
  for height in [320, 480, 700] {
    screen = Screen { width, height, has_touch }
    tab.resize(width, height)
    for scrolled in [0.0, 250.0, 9999.0] {
      swap_farm(tab, about_to_win(21))
      tab.focus("Lights out")
      scroll_page_to(tab, scrolled)
      tab.press("enter")
      for _ in 0..2 {
        expect is_in_view(tab, screen, stage())
        wait(1s)
      }

      // The player may look round the page while the night plays.
      scroll_page_to(tab, scrolled)
      tab.press("enter")
      wait(1s)
      expect is_in_view(tab, screen, victory())
      tab.press("enter")
      expect figures(tab)[0] == "22"
    }
  }
}

test "cocoa makes up for a pacing neighbour, so the client pays and the next signs on" {
  tab = open_farm(with_news(on_night(farm_with([[], leaders(16)], [1, 1]), 6), :cocoa(:student)))
  expect signs(tab)[2] == "16/16"
  tab.click("Lights out")
  tab.click("Skip to morning")
  expect tab.texts(css(".accounts div")) == ["Fees +50", "Hay −1", "In your purse 149"]
  expect tab.has_text(css(".newcomer"), "Nurse Okafor signs on")
}

test "an espresso adds to a neighbour's pacing, so nobody pays or signs on" {
  tab = open_farm(with_news(on_night(farm_with([[], leaders(16)], [1, 1]), 6), :espresso(:student)))
  go_to(tab, "Young Tobias")
  expect signs(tab)[2] == "16/24"
  expect tab.has_text(
    css(".terms"),
    "pays 100 coins for a run of 24, which is 4 more because Mrs Crumb is pacing next door",
  )

  tab.click("Lights out")
  tab.click("Skip to morning")
  expect tab.texts(css(".accounts div"))
    == ["Fees +0", "Hay −1", "Gran takes pity on you +15", "In your purse 114"]
  expect tab.count(css(".newcomer")) == 0
}
