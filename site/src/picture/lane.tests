// Reads the houses back from the pixels of the page.
import test_tabs { BrowserTab }

import ../helpers/canvas { color }
import ../helpers/farms { countess_alone }
import ../helpers/flocks { ladder, leaders }
import ../helpers/page { go_to, open_farm, signs, wait_two_frames }
import ../rules/farm { farm_with }

with test_tabs

// What a house's wall and windows show: "lit", "dark", "stranger" or "missing".
fn look_at(tab: BrowserTab, house: House) -> Text {
  (width, height, windows) = build(house)
  left = plot_width * (F64(Int(house)) + 1.5) - width / 2.0
  wall = color(tab, left + width / 2.0, ground - 5.0)
  panes = List.filled_by(windows * (if height > 60.0 { 2 } else { 1 }), at => {
    x = left + width * (F64(at % windows) + 0.5) / F64(windows)
    color(tab, x, ground - height + 20.0 + 29.0 * F64(at / windows))
  })

  is_dark = panes.all(it => it == "#161736")
  if wall == "#1f2148" and is_dark { return "stranger" }
  if wall != wallpaper(house) { return "missing" }
  if panes.all(it => it == "#ffd678") { "lit" } else if is_dark { "dark" } else { "missing" }
}

fn houses(tab: BrowserTab) -> List<Text> {
  wait_two_frames()
  House.all.map(house => look_at(tab, house))
}

test "all six houses are lit by day, and by morning only the Countess's is dark" {
  set_time_limit(120s)
  tab = open_farm(countess_alone())
  expect houses(tab) == ["lit", "lit", "lit", "lit", "lit", "lit"]
  tab.click("Lights out")
  tab.click("Skip to morning")
  expect signs(tab)[6] == "375/375"
  expect houses(tab) == ["lit", "lit", "lit", "lit", "lit", "dark"]
}

test "each house is drawn as a stranger's, then lit, and dark once its client sleeps" {
  set_time_limit(240s)

  // The newest client sleeps, and so does every second one before her.
  clients = each(1..=6)
  sleeps = List.filled_by(clients, at => (clients - at) % 2 == 1)
  groups =
    List.filled_by(clients, at => leaders(if sleeps[at] { 2 * House.all[at].goal } else { 0 }))
  strangers = List.filled(6 - clients, Text("stranger"))
  tab = open_farm(farm_with(groups, List.filled(clients, 1)))
  go_to(tab, "Pasture")
  expect houses(tab) == List.filled(clients, Text("lit")) + strangers

  tab.click("Lights out")
  tab.click("Skip to morning")
  expect houses(tab) == sleeps.map(it => Text(if it { "dark" } else { "lit" })) + strangers
}

test "by morning, only the wakeful have their windows lit" {
  tab = open_farm(farm_with([ladder(8), ladder(3)], [1, 1]))
  wait_two_frames()
  expect [color(tab, 188.0, 102.0), color(tab, 329.0, 103.0)] == ["#ffd678", "#ffd678"]
  tab.click("Lights out")
  tab.click("Skip to morning")
  wait_two_frames()
  expect [color(tab, 188.0, 102.0), color(tab, 329.0, 103.0)] == ["#161736", "#ffd678"]
}
