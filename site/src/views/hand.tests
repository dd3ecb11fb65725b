// A mouse on the picture.
import test_tabs { BrowserTab, css }

import ../helpers/farms { two_clients }
import ../player { click_sheep, in_pixels, open_farm, point_at_sheep, signs, stage }

with test_tabs

const tobias = Point { x: 340.0, y: 90.0 }
const wall = Point { x: 580.0, y: 340.0 }

fn point_at(tab: BrowserTab, point: Point) {
  at = in_pixels(tab, point)
  tab.point_at(stage(), at.x, at.y)
}

fn is_on_card(tab: BrowserTab, name: Str) -> Bool { tab.has_text(css(".sheep-card h2"), name) }

// A test can't hold the right button down, so this lets it go before the move.
test "the right button neither picks a sheep nor takes hold of her" {
  farm = two_clients()
  tab = open_farm(farm)
  point_at_sheep(tab, farm, 7)
  tab.right_click(stage())
  expect is_on_card(tab, "Mabel") and signs(tab) == ["0", "3/8", "0/20"]
}

test "a press that begins beside the sheep carries nobody, and puts the card away as it ends" {
  farm = two_clients()
  tab = open_farm(farm)
  click_sheep(tab, farm, 7)
  expect is_on_card(tab, "Gertie")
  point_at(tab, wall)
  tab.pointer_down()
  expect is_on_card(tab, "Gertie")

  point_at_sheep(tab, farm, 7)
  point_at(tab, tobias)
  tab.pointer_up()
  expect is_on_card(tab, "Mabel") and tab.name_of(stage()) == "Mrs Crumb’s bedroom"
  expect signs(tab) == ["0", "3/8", "0/20"] and tab.is_disabled("Undo")
}
