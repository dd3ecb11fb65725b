import test_tabs { becomes_true, css }

import ../helpers/flocks { ladder, leaders }
import ../helpers/page { go_to, open_farm, signs }
import ../rules/farm { farm_with, on_night, with_news }

with test_tabs

test "a stalled night names the closest sheep, and pays only Gran's allowance" {
  tab = open_farm(farm_with([ladder(9)[1..].list()], [1]))
  tab.click("Lights out")
  tab.click("Skip to morning")
  expect tab.texts(css(".report li"))
    == ["Mrs Crumb Awake at 0 of 8 Agnes is closest to going. She must see 1 jump, and sees none."]
  expect tab.texts(css(".accounts dd")) == ["+0", "+15", "115"]
  expect tab.count(css(".newcomer")) == 0
}

test "partway through the night, each line and bar shows its own count so far" {
  tab = open_farm(farm_with([ladder(2), ladder(20)], [1, 1]))
  tab.click("Lights out")
  expect becomes_true(5s, () => tab.has_text(css(".report"), "4 of 20"))
  expect tab.texts(css(".outcome")) == ["Awake at 2 of 8", "4 of 20"]
  whole = tab.bounding_boxes(css(".bar"))[0].width
  expect tab.bounding_boxes(css(".bar div")).map(it => (100.0 * it.width / whole).round())
    == [25.0, 20.0]
}

test "cocoa makes up for a pacing neighbour, so the client pays and the next signs on" {
  tab = open_farm(with_news(on_night(farm_with([[], leaders(16)], [1, 1]), 6), :cocoa(:student)))
  expect signs(tab)[2] == "16/16"
  tab.click("Lights out")
  tab.click("Skip to morning")
  expect tab.texts(css(".accounts div")) == ["Fees +50", "Hay −1", "In your purse 149"]
  expect tab.has_text(css(".newcomer"), "Nurse Okafor signs on")
}

test "an espresso adds to a neighbour's pacing, so nobody pays or signs on" {
  tab = open_farm(with_news(on_night(farm_with([[], leaders(16)], [1, 1]), 6), :espresso(:student)))
  go_to(tab, "Young Tobias")
  expect signs(tab)[2] == "16/24"
  expect tab.has_text(
    css(".terms"),
    "pays 100 coins for a run of 24, which is 4 more because Mrs Crumb is pacing next door",
  )

  tab.click("Lights out")
  tab.click("Skip to morning")
  expect tab.texts(css(".accounts div"))
    == ["Fees +0", "Hay −1", "Gran takes pity on you +15", "In your purse 114"]
  expect tab.count(css(".newcomer")) == 0
}
