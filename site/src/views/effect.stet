// What a deal would do to tonight's count in the bedroom that's on the stage.
import ../game
import ../rules/advice { night_after, woken }
import ../rules/farm { Deal }

pub view Effect(deal: Deal) {
  live trial = night_after(game.farm, deal)

  before = game.bedroom else return
  night = @trial else return
  after = night.bedroom(before.house) else return
  (from, to) = (before.run.tally.count, after.run.tally.count)
  wakes = woken(game.night, night).size

  <small class="effect" class.better={to > from} class.worse={to < from}>
    if to == from { "Count stays at {to}" } else { "Count {from} → {to}" }
    if wakes > 0 { ", wakes {wakes.with_noun("client", "clients")}" }
    if to > from and after.run.is_asleep() { ", asleep" }
  </small>
}
