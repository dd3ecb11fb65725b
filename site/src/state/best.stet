// The player's best, which is the fewest nights in which a game has been won.
import storage

import ../game
import ./playback

live slot = storage.slot<Int?>("best", none)

pub live saved = @slot.value

// A win is saved at lights out, and mustn't be given away while its night plays.
live known = if playback.is_playing { playback.evening?.best } else { @saved }

// The best is saved apart from the game, so a win counts here even if that save has been lost.
pub live nights = fewest(@known, game.farm.won_on)

pub fn count_win(won_on: Int) { @slot.change(it => it = fewest(it, won_on)) }

fn fewest(so_far: Int?, won_on: Int?) -> Int? {
  latest = won_on else return so_far
  min(latest, so_far else latest)
}
