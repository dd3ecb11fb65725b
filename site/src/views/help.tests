import test_tabs { css }

import ../helpers/page { open_farm }
import ../rules/farm { Farm }

with test_tabs

test "the help explains the fair, and where its discount stops" {
  tab = open_farm(Farm(1))
  tab.click("How to play")
  expect tab.texts(css(".help li")).filter(it => it.contains("fair")) == [
    "The fair comes on the day before every fifth night, when the dealer takes a fifth off each "
      + "lot, though he never asks less than its sheep would sell for.",
  ]
}

test "the help explains the round-up" {
  tab = open_farm(Farm(1))
  tab.click("How to play")
  expect tab.has_text(css(".help"), "Round up the lane, and the dog divides the whole flock")
}
