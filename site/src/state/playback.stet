// The night that's being shown. It was settled and saved at lights out, so nothing that happens as
// it plays can change it.
import ../game
import ../rules/farm { Farm }
import ../rules/timing { end_of_night, next_moment }

// What the page goes on showing until the next day, though the saves have moved on.
pub data Evening { farm: Farm, best: Int? }

data Playback { evening: Evening, played_ms: Int = 0 }

// It's none by day.
var playback: Playback? = none

pub live evening = @playback?.evening
pub live elapsed = @playback?.played_ms

live night_ms = end_of_night(game.night)

pub live is_day = @playback is none
pub live is_playing = @elapsed is some(elapsed) and elapsed < @night_ms
pub live is_morning = not @is_day and not @is_playing

pub fn start(take evening: Evening) { @playback = Playback { evening } }

pub fn stop() { @playback = none }

pub fn skip_to_morning() { move_clock_to(@night_ms) }

fn move_clock_to(moment: Int) {
  if edit @playback is some(playback) { playback.played_ms = moment }
}

// A hidden tab gets no frames, so a long gap between two counts as a short one.
const longest_frame = 250

task play {
  run while @is_playing

  var last_frame = await Window.next_frame()
  loop {
    now = await Window.next_frame()
    frame_ms = (now - last_frame).round().to_int_clamped(0, longest_frame)
    move_clock_to(next_moment(game.night, @elapsed else return, frame_ms))
    last_frame = now
  }
}
