import test_tabs { BrowserTab, css, in_row, open_tab, role, wait }

import ./helpers/canvas { stage }
import ./helpers/farms { countess_stalled }
import ./helpers/flocks { ladder }
import ./helpers/page { figures, go_to, open_farm, open_save, signs, tells_of_lost_save, verdict }
import ./helpers/plain_player { played_until }
import ./helpers/screens { fits, narrowest, resize_to }
import ./rules/farm { Farm, farm_with }
import ./rules/sheep { Nature }
import ./rules/street { House }

with test_tabs

test "the first flock stalls, and the page says who is closest to going" {
  tab = open_tab("/")
  expect figures(tab) == ["1", "8", "45"]
  expect verdict(tab)
    == ["Stalls at 3 of 8", "Mabel is closest to going. She must see 4 jump, and sees only 3."]
}

test "the first day goes as README.md says" {
  tab = open_tab("/")
  expect verdict(tab)[0] == "Stalls at 3 of 8" and tab.has_text(css(".sheep-card h2"), "Mabel")
  expect tab.texts(css(".train")) == ["Train to 3 for 4"]
  tab.click(css(".train"))
  expect signs(tab) == ["0", "8/8"] and figures(tab) == ["1", "8", "41"]

  tab.click("Lights out")
  tab.click("Skip to morning")
  expect tab.texts(css(".accounts div")) == ["Fees +45", "In your purse 86"]
  expect tab.texts(css(".newcomer"))
    == ["Word gets round. Young Tobias signs on, and needs about 16 sheep a night."]

  tab.click("Start the next day")
  expect figures(tab) == ["2", "8", "86"] and tab.name_of(stage()) == "Young Tobias’s bedroom"
}

test "the page fits a phone, with the main button in view" {
  tab = open_farm(played_until(1, 12))
  tab.resize(360, 740)
  expect not tab.overflows_horizontally(css("html"))
  button = tab.bounding_box("Lights out")
  expect button.x + button.width <= 360.0 and button.y + button.height <= 740.0
}

test "Lights out is whole on the narrowest phone, beside a full purse" {
  tab = open_farm(farm_with([ladder(8)], [1], coins: 1234))
  resize_to(tab, narrowest)
  button = tab.bounding_box("Lights out")
  expect button.x + button.width <= 320.0
}

test "on the narrowest phone, each house has a name that fits its plot" {
  set_time_limit(120s)
  tab = open_farm(if each(true, false) { countess_stalled() } else { Farm(1) })
  expect tab.texts(css(".plot .short")).is_empty()

  resize_to(tab, narrowest)
  names = ["Pasture", "Crumb", "Tobias", "Okafor", "Brine", "Amari", "Countess"]
  counts = tab.bounding_boxes(css(".plot b"))
  for at, name in names {
    label = css(".plot .short", text: name)
    expect tab.is_visible(label) and fits(tab, narrowest, label)
    expect tab.bounding_box(label).height >= 10.0
      and not tab.bounding_box(label).overlaps(counts[at])
  }

  expect tab.name_of(css("button.plot:nth-child(2)")).starts_with("Mrs Crumb")
}

// A menu is animated as it opens, and has its full size by this time.
const menu_opening = 400ms

// Opens a panel's menu, with all of its six entries in view.
fn expect_whole_menu(tab: BrowserTab, panel: Str) {
  tab.click(css("{panel} .send"))
  wait(menu_opening)
  expect fits(tab, narrowest, role(:menu)) and not tab.overflows_horizontally(css("html"))
  menu = tab.bounding_box(role(:menu))
  forecasts = tab.bounding_boxes(css("[role=menuitem] .effect"))
  expect forecasts.size == 6
  expect forecasts.all(it => it.x + it.width <= menu.x + menu.width)
  expect forecasts.all(it => it.y + it.height <= menu.y + menu.height)
  tab.press("escape")
}

test "on the narrowest phone, the round-up, a menu and the Tonight column are whole" {
  set_time_limit(120s)
  tab = open_farm(countess_stalled())
  go_to(tab, "The Countess")
  resize_to(tab, narrowest)
  tab.hover("Round up the lane")
  expect fits(tab, narrowest, "Round up the lane") and fits(tab, narrowest, css(".round-up small"))
  expect_whole_menu(tab, ".sheep-card")

  tab.type(css(".book input[type=search]"), "Barbara IV")
  wait(1s)
  tab.click(in_row("Barbara IV", role(:checkbox)))
  book = tab.bounding_box(css(".book .rows"))
  for cell in [css("th", text: "Tonight"), css("td", text: "closest to going")] {
    box = tab.bounding_box(cell)
    expect fits(tab, narrowest, cell) and box.x + box.width <= book.x + book.width
  }

  expect_whole_menu(tab, ".book")
}

test "a long forecast wraps, so that its menu fits the narrowest phone" {
  set_time_limit(120s)
  groups = House.all.map(house => ladder(house.goal))
  tab = open_farm(farm_with([List<Nature>()] + groups[1..], [1, 1, 1, 1, 1, 1]))
  go_to(tab, "The Countess")
  resize_to(tab, narrowest)
  tab.click("Select all rows shown")
  tab.click(css(".book .send"))
  expect tab.texts(role(:menuitem))[1] == "Mrs Crumb Count 0 → 8, asleep, settles 4 others"
  expect fits(tab, narrowest, role(:menu)) and fits(tab, narrowest, role(:menuitem, "Mrs Crumb"))
}

test "word of a lost save is in view on the narrowest phone, with the news" {
  tab = open_save("baa")
  resize_to(tab, narrowest)
  expect tells_of_lost_save(tab)
  expect [css(".lost"), css(".news"), "Lights out"].all(it => fits(tab, narrowest, it))
  expect not tab.overflows_horizontally(css("html"))
}

test "random clicking breaks nothing" {
  set_time_limit(180s)
  open_farm(played_until(each(1, 2), 7)).run_random_steps(40)
}
