// Reads the chalkboard's caption back from the pixels of the page.
import test_tabs { BrowserTab }

import ../player { color, open_farm, swap_farm }
import ../rules/farm { Farm, farm_with }
import ../rules/helpers { ladder, plain }
import ../rules/sheep { Nature }

with test_tabs

const slate = "#1f2f30"

// Which points along the caption are chalked. Fonts vary, so a caption is known by matching
// another.
fn caption_for(tab: BrowserTab, natures: List<Nature>) -> List<Bool> {
  swap_farm(tab, farm_with([natures], [1]))
  List.filled_by(60, at => color(tab, 72.0 + 4.0 * F64(at), 351.0) != slate)
}

test "the caption is the same for stalls with the same cause, and differs for any other" {
  set_time_limit(120s)
  black = Nature { ..plain(0), is_black: true }
  spooked = Nature { ..plain(1), quirk: :superstitious }
  loyal = Nature { wariness: 1, ribbon: :blue, quirk: :loyal }
  pairs: List<(List<Nature>, List<Nature>)> = [
    ([black, spooked] + ladder(8)[2..].list(), [black, black, spooked]),
    ([plain(0), loyal] + ladder(8)[2..].list(), ladder(3) + [loyal]),
    (ladder(5), []),
    (ladder(3) + [plain(4)], [black, Nature { ..spooked, wariness: 2 }]),
    (ladder(8), ladder(9) + [loyal]),
  ]

  tab = open_farm(Farm(1))
  var seen = List<List<Bool>>()
  for (one, other) in pairs {
    shown = caption_for(tab, one)
    expect shown.has(true) and shown == caption_for(tab, other) and not seen.has(shown)
    seen.push(shown)
  }
}
