// A night as it plays.
import test_tabs { BrowserTab, css, wait }

import ../helpers/farms { three_sleepers }
import ../helpers/flocks { ladder, plain }
import ../helpers/page { figures, go_to, open_farm, signs, verdict, wait_two_frames }
import ../rules/farm { farm_with }

with test_tabs

test "the count rises a jump at a time, and the client pays in the morning" {
  tab = open_farm(farm_with([ladder(12)], [1]))
  set_time_limit(120s)
  tab.click("Lights out")
  var seen = List<Text>()
  while not tab.is_visible("Start the next day") {
    expect figures(tab) == ["1", "12", "100"]
    if seen.last() != signs(tab)[1] { seen.push(signs(tab)[1]) }
    wait(200ms)
  }

  expect seen == List.filled_by(9, count => "{count}/8")
  expect tab.texts(css(".outcome")) == ["Asleep, and pays 45"]
  expect tab.texts(css(".accounts dd")) == ["+45", "−1", "144"]
  expect tab.has_text(css(".newcomer"), "Young Tobias signs on")

  tab.click("Start the next day")
  expect figures(tab) == ["2", "12", "144"] and signs(tab) == ["0", "8/8", "0/16"]
  expect verdict(tab) == ["No sheep to count", "It will take 16 more sheep."]
}

test "a slow screen shows every number of a quickening run" {
  set_time_limit(120s)
  tab = open_farm(three_sleepers())
  tab.click("Lights out")
  var seen = List<Text>()
  while not tab.is_visible("Start the next day") {
    sign = signs(tab)[3]
    if seen.last() != sign { seen.push(sign) }
    wait(200ms)
  }

  expect seen == List.filled_by(31, count => "{count}/30")
}

test "a night is paid once, whether it's started twice or cut short by a reload" {
  tab = open_farm(farm_with([ladder(8)], [1]))
  tab.double_click("Lights out")
  wait(2s)
  tab.reload()
  expect figures(tab) == ["2", "8", "145"]
}

test "a hidden tab's night waits for the player" {
  tab = open_farm(farm_with([ladder(8)], [1]))
  tab.click("Lights out")
  tab.hide()
  wait(1m)
  tab.show()
  wait_two_frames()
  expect signs(tab)[1] == "0/8"
}

// The houses whose signs show them asleep, and those whose signs show them awake.
fn endings(tab: BrowserTab) -> (List<Text>, List<Text>) {
  (tab.texts(css(".plot.sleeps .who")), tab.texts(css(".plot.wakes .who")))
}

test "no ending is shown before its time, and lights out leaves the pasture for the newest client" {
  tab = open_farm(farm_with([ladder(8), ladder(2) + [plain(9)]], [1, 1]))
  expect endings(tab) == (["Mrs Crumb"], ["Young Tobias"])
  go_to(tab, "Pasture")
  tab.click("Lights out")
  expect endings(tab) == ([], []) and verdict(tab)[0] == "Counting sheep…"

  wait(3s)
  expect endings(tab) == ([], ["Young Tobias"]) and verdict(tab)[0] == "Stalls at 2 of 16"
  wait(2s)
  expect endings(tab) == (["Mrs Crumb"], ["Young Tobias"])
}
