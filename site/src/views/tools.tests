import test_tabs { BrowserTab, css }

import ../helpers/canvas { stage }
import ../helpers/farms { spooked_farm, tobias_passed_over }
import ../helpers/flocks { black, ids, ladder, plain, superstitious }
import ../helpers/page { figures, go_to, offer, open_farm, saved_farm, signs, verdict }
import ../rules/farm { Farm, at_grass, farm_with, on_night, with_news }
import ../rules/street { House }

with test_tabs

test "one rail off the fence releases a cascade" {
  tab = open_farm(farm_with([ladder(8), ladder(16)], [1, 2]))
  go_to(tab, "Young Tobias")
  expect tab.texts(css(".lower .price, .lower .effect")) == ["for 28", "Count 5 → 16, asleep"]
  tab.click(css(".lower button"))
  expect signs(tab)[2] == "16/16" and figures(tab)[2] == "72"
  expect tab.is_disabled(css(".lower button"))
}

test "spare sheep go out to pasture, and the dog fetches those that help" {
  tab = open_farm(farm_with([ladder(12), ladder(8)], [1, 1]))
  tab.click("Put 4 out to pasture")
  expect signs(tab) == ["4", "8/8", "8/16"] and tab.is_disabled("Fetch from the pasture")

  go_to(tab, "Young Tobias")
  expect tab.texts(css(".fetch .effect")) == ["Count 8 → 12"]
  tab.click("Fetch 4 from the pasture")
  expect signs(tab) == ["0", "8/8", "12/16"]
}

test "the dog fetches a black sheep with the leader, though she then spooks the rest" {
  spooked = List.filled(7, superstitious(1))
  var farm = on_night(farm_with([[black(1)] + spooked + [plain(0)]], [1]), 2)
  farm.make(:move([0, 8], none))
  tab = open_farm(farm)
  expect tab.texts(css(".fetch .effect")) == ["Count 0 → 2"]
  expect offer(tab) == "Mrs Crumb’s count 0 → 2" and tab.count(css(".round-up .better")) == 1

  tab.click("Fetch 2 from the pasture")
  expect signs(tab)[1] == "2/8"
  expect verdict(tab)[1]
    == "Bramble is closest to going. She has seen enough, but the last to jump was a black sheep."
}

const button = "Round up the lane"

// The ids of the sheep in one place, as they were saved.
fn saved_in(tab: BrowserTab, place: House?) -> List<Int> {
  ids(saved_farm(tab).flock.filter(it => it.bedroom == place))
}

fn ids_from(first: Int, size: Size) -> List<Int> { List.filled_by(size, at => first + at) }

test "a round-up from the pasture settles two clients for nothing, and one Undo takes it back" {
  tab = open_farm(at_grass(ladder(8) + ladder(16) + [plain(50)], [1, 1]))
  go_to(tab, "Pasture")
  expect offer(tab) == "Fees 0 → 95, settles 2 clients" and tab.count(css(".round-up .better")) == 1

  tab.click(button)
  expect signs(tab) == ["1", "8/8", "16/16"] and tab.name_of(stage()) == "The pasture"
  expect saved_in(tab, House.baker) == ids_from(0, 8)
  expect saved_in(tab, House.student) == ids_from(8, 16)
  expect figures(tab) == ["1", "25", "100"] and offer(tab) == "The dog can’t do better"

  tab.click("Undo")
  expect signs(tab) == ["25", "0/8", "0/20"] and tab.is_disabled("Undo")
}

test "after a round-up the stage shows the first wakeful client, who has the sheep left over" {
  tab = open_farm(tobias_passed_over())
  expect offer(tab) == "Fees 0 → 105, settles 2 clients"

  tab.click(button)
  expect signs(tab) == ["0", "8/8", "0/16", "38/38"]
  expect tab.name_of(stage()) == "Young Tobias’s bedroom"
  expect saved_in(tab, House.student) == [46, 47]
  expect verdict(tab)[1].starts_with("Biscuit is closest to going.")

  tab.reload()
  expect signs(tab) == ["0", "8/8", "0/16", "38/38"]
}

test "the dog won't lower the fees, but will wake a client to raise them" {
  farm = farm_with([[], ladder(20)], [1, 1])
  expect offer(open_farm(farm)) == "The dog can’t do better"

  tab = open_farm(with_news(farm, :espresso(:baker)))
  expect offer(tab) == "Fees 50 → 90, settles 1 client, wakes 1 client"
  expect tab.count(css(".round-up .worse")) == 1
  tab.click(button)
  expect signs(tab) == ["0", "10/10", "0/16"] and saved_in(tab, House.student) == ids_from(10, 10)
}

test "a round-up that settles nobody is offered if it raises the first wakeful client's count" {
  var farm = Farm(1)
  expect offer(open_farm(farm)) == "The dog can’t do better"

  farm.make(:move([0], none))
  tab = open_farm(farm)
  expect offer(tab) == "Mrs Crumb’s count 0 → 3"
  tab.click(button)
  expect signs(tab) == ["0", "3/8"] and saved_in(tab, House.baker) == ids_from(0, 8)
}

test "the count that's offered is the first wakeful client's, whichever place is on the stage" {
  tab = open_farm(farm_with([ladder(8), ladder(2), ladder(5)], [1, 1, 1]))
  for place in ["Pasture", "Mrs Crumb", "Young Tobias", "Nurse Okafor"] {
    go_to(tab, place)
    expect offer(tab) == "Young Tobias’s count 2 → 7"
  }
}

test "the offer is for the night that really follows, and not for the dog's trials" {
  tab = open_farm(spooked_farm())
  expect offer(tab) == "Fees 0 → 155, settles 3 clients"
  tab.click(button)
  expect signs(tab) == ["0", "8/8", "16/16", "30/30"]
  expect tab.name_of(stage()) == "Mrs Crumb’s bedroom"
}

test "the largest flock is rounded up and wins, with no round-up in the night" {
  set_time_limit(120s)
  natures = House.all.flat_map(house => ladder(house.goal)) + List.filled(465, plain(500))
  tab = open_farm(at_grass(natures, [1, 1, 1, 1, 1, 1]))
  expect offer(tab) == "Fees 0 → 605, settles 6 clients"
  tab.click(button)
  expect signs(tab) == ["465", "8/8", "16/16", "30/30", "60/60", "120/120", "300/300"]

  tab.click("Lights out")
  expect not tab.is_visible(button)
  tab.click("Skip to morning")
  expect not tab.is_visible(button) and tab.is_visible("The whole lane slept!")
  tab.click("Start the next day")
  expect tab.is_visible(button)
}
