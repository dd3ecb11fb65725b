// A mouse on the picture.
import test_tabs

import ../helpers/canvas {
  click_sheep, over_crumb, over_okafor, over_pasture, over_tobias, place_of, point_at, stage,
  start_dragging_leader, wall,
}
import ../helpers/farms { two_clients }
import ../helpers/flocks { ladder }
import ../helpers/page { is_on_card, open_farm, signs }
import ../rules/farm { farm_with }

with test_tabs

// A test can't hold the right button down, so this lets it go before the move.
test "the right button neither picks a sheep nor takes hold of her" {
  farm = two_clients()
  tab = open_farm(farm)
  point_at(tab, place_of(farm, 7))
  tab.right_click(stage())
  expect is_on_card(tab, "Mabel") and signs(tab) == ["0", "3/8", "0/20"]
}

test "a press that begins beside the sheep carries nobody, and puts the card away as it ends" {
  farm = two_clients()
  tab = open_farm(farm)
  click_sheep(tab, farm, 7)
  expect is_on_card(tab, "Gertie")
  point_at(tab, wall)
  tab.pointer_down()
  expect is_on_card(tab, "Gertie")

  point_at(tab, place_of(farm, 7))
  point_at(tab, over_tobias)
  tab.pointer_up()
  expect is_on_card(tab, "Mabel") and tab.name_of(stage()) == "Mrs Crumb’s bedroom"
  expect signs(tab) == ["0", "3/8", "0/20"] and tab.is_disabled("Undo")
}

test "a sheep that's dropped on a client's house or the pasture goes there" {
  farm = farm_with([ladder(8), []], [1, 1])
  tab = open_farm(farm)
  start_dragging_leader(tab, farm, over_tobias)
  tab.pointer_up()
  expect signs(tab) == ["0", "0/8", "1/20"]

  tab.click("Undo")
  start_dragging_leader(tab, farm, over_pasture)
  tab.pointer_up()
  expect signs(tab) == ["1", "0/8", "0/20"]
}

test "a sheep that's dropped anywhere else stays where she was" {
  farm = farm_with([ladder(8), []], [1, 1])
  tab = open_farm(farm)
  (below_house, above_house) =
    (Point { ..over_tobias, y: 300.0 }, Point { ..over_tobias, y: -20.0 })
  for spot in [below_house, above_house, over_crumb, over_okafor] {
    start_dragging_leader(tab, farm, spot)
    tab.pointer_up()
    expect signs(tab) == ["0", "8/8", "0/16"] and tab.is_disabled("Undo")
  }

  expect tab.is_visible("That house hasn’t signed on yet.")
}

test "a drag that's overtaken by lights out can't move a sheep in the night" {
  farm = farm_with([ladder(8), []], [1, 1])
  tab = open_farm(farm)
  start_dragging_leader(tab, farm, over_tobias)
  tab.press_in("Lights out", "enter")
  tab.pointer_up()
  tab.click("Skip to morning")
  tab.click("Start the next day")
  expect signs(tab) == ["0", "8/8", "0/16"]
}
