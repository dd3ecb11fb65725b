// The farm that's saved in the browser, which every tab shares.
import storage
import widgets/toasts

import ../game
import ../rules/farm { Farm }
import ./seeds

live slot = storage.slot("farm", Farm(seeds.spare), on.outside_change: game.forget_old_farm())

pub live farm = @slot.value

// Whether the farm is an unplayed stand-in for a save that can't be read. Unreadable text alone
// doesn't mean that, since the slot goes on with any farm that it has already read or been given.
pub live has_lost_save = @slot.is_unreadable and @slot.found is none

// Once the stand-in has been saved, losing it mustn't lead to the same game again.
task retire_stand_in {
  run while @slot.found?.seed == seeds.spare and not @slot.has_failed

  seeds.renew_spare()
}

// Saves `next` in place of the farm on the screen, unless that's no longer the one that's saved. A
// tab that was frozen may not have heard yet that another has played on.
pub fn save(next: Farm) -> Bool {
  on_screen = copy game.farm
  is_current = @slot.change(it => {
    if it != on_screen { return false }
    it = copy next
    true
  })

  if not is_current {
    toasts.show("Another tab has played on, so that wasn’t done.", kind: :warning)
  }

  is_current
}

pub fn catch_up() { @slot.read_again() }

// Unlike `save`, this replaces whatever is there.
pub fn save_new_game() { @slot.set(Farm(seeds.fresh())) }
