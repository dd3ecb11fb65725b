// What sheep sell for, and what lessons cost.
import ./sheep { Nature, Wariness }

table price_at(wariness: Wariness) -> Size {
  0       => 20
  1..=2   => 7
  3..=6   => 5
  7..=15  => 4
  16..=39 => 3
  40..=99 => 2
  else    => 1
}

// What the dealer pays for a sheep. The bolder she is, the more she fetches.
pub fn resale(nature: Nature) -> Size { price_at(nature.wariness) }

// A lesson takes a quarter off a sheep's wariness, rounded up.
pub fn trained(nature: Nature) -> Nature {
  claim result == Nature { ..nature, wariness: result.wariness }
  claim if nature.wariness == 0 { result.wariness == 0 } else { result.wariness < nature.wariness }
  claim 4 * result.wariness <= 3 * nature.wariness < 4 * (result.wariness + 1)

  Nature { ..nature, wariness: nature.wariness - nature.wariness.ceil_div(4) }
}

// A bold leader has nothing to learn, and isn't charged.
pub fn lesson_price(nature: Nature) -> Size {
  claim result >= resale(trained(nature)) - resale(nature)
  claim (result == 0) == (nature.wariness == 0)

  if nature.wariness == 0 { return 0 }
  after = trained(nature)
  4 + (nature.wariness - after.wariness) / 2 + 2 * (resale(after) - resale(nature))
}
