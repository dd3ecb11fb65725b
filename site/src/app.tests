import test_tabs { css, open_tab }

import ./helpers/canvas { stage }
import ./helpers/page { figures, open_farm, signs, verdict }
import ./helpers/plain_player { played_until }

with test_tabs

test "the first flock stalls, and the page says who is closest to going" {
  tab = open_tab("/")
  expect figures(tab) == ["1", "8", "45"]
  expect verdict(tab)
    == ["Stalls at 3 of 8", "Mabel is closest to going. She must see 4 jump, and sees only 3."]
}

test "the first day goes as README.md says" {
  tab = open_tab("/")
  expect verdict(tab)[0] == "Stalls at 3 of 8" and tab.has_text(css(".sheep-card h2"), "Mabel")
  expect tab.texts(css(".train")) == ["Train to 3 for 4"]
  tab.click(css(".train"))
  expect signs(tab) == ["0", "8/8"] and figures(tab) == ["1", "8", "41"]

  tab.click("Lights out")
  tab.click("Skip to morning")
  expect tab.texts(css(".accounts div")) == ["Fees +45", "In your purse 86"]
  expect tab.texts(css(".newcomer"))
    == ["Word gets round. Young Tobias signs on, and needs about 16 sheep a night."]

  tab.click("Start the next day")
  expect figures(tab) == ["2", "8", "86"] and tab.name_of(stage()) == "Young Tobias’s bedroom"
}

test "random clicking breaks nothing" {
  set_time_limit(180s)
  open_farm(played_until(each(1, 2), 7)).run_random_steps(40)
}
