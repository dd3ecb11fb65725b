// A mouse on the picture.
import test_tabs

import ../helpers/canvas { click_sheep, over_tobias, place_of, point_at, stage, wall }
import ../helpers/farms { two_clients }
import ../helpers/page { is_on_card, open_farm, signs }

with test_tabs

// A test can't hold the right button down, so this lets it go before the move.
test "the right button neither picks a sheep nor takes hold of her" {
  farm = two_clients()
  tab = open_farm(farm)
  point_at(tab, place_of(farm, 7))
  tab.right_click(stage())
  expect is_on_card(tab, "Mabel") and signs(tab) == ["0", "3/8", "0/20"]
}

test "a press that begins beside the sheep carries nobody, and puts the card away as it ends" {
  farm = two_clients()
  tab = open_farm(farm)
  click_sheep(tab, farm, 7)
  expect is_on_card(tab, "Gertie")
  point_at(tab, wall)
  tab.pointer_down()
  expect is_on_card(tab, "Gertie")

  point_at(tab, place_of(farm, 7))
  point_at(tab, over_tobias)
  tab.pointer_up()
  expect is_on_card(tab, "Mabel") and tab.name_of(stage()) == "Mrs Crumb’s bedroom"
  expect signs(tab) == ["0", "3/8", "0/20"] and tab.is_disabled("Undo")
}
