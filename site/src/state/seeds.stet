// The seeds from which new games are made.
import storage

pub fn fresh() -> u32 { u32(Random.below(1_000_000_000)) }

// The spare for a browser that hasn't kept one.
var first_draw = fresh()

live slot = storage.slot("spare_seed", @first_draw, shows_notice: false)

// The seed of the game that stands in while none can be read, so that every tab and reload has the
// same first market. It's saved apart from the farm, since saving that would displace an unreadable
// one before the player had heard of it.
pub live spare = @slot.value

// A slot doesn't save its default.
task keep_spare {
  run while @slot.found is none

  @slot.set(@spare)
}

pub fn renew_spare() { @slot.set(fresh()) }
