import test_tabs { css, open_tab }

with test_tabs

test "the first flock stalls, and the page says who is closest to going" {
  tab = open_tab("/")
  expect tab.texts(css("h2")) == ["Stalls at 3 of 8"]
  expect tab.is_visible("Mabel is closest to going. She must see 4 jump, and sees only 3.")
}
