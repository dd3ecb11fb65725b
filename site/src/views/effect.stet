// What a deal would do to tonight's count in the bedroom that's on the stage.
import ../game
import ../rules/advice { night_after }
import ../rules/farm { Deal }

pub view Effect(deal: Deal) {
  live after = night_after(game.farm, deal)

  before = game.bedroom?.run else return
  run = @after?.bedroom(game.shown else return)?.run else return
  gain = run.tally.count - before.tally.count

  <small class="effect" class.better={gain > 0} class.worse={gain < 0}>
    if gain == 0 {
      "Count stays at {run.tally.count}"
    } else {
      "Count {before.tally.count} → {run.tally.count}{if run.is_asleep() { ", asleep" } else { "" }}"
    }
  </small>
}
