// Each jump in the bedroom on the stage plays the next note of "Baa, Baa, Black Sheep".
import browser
import storage

import ./game
import ./rules/timing { Progress }
import ./state/playback
import ./state/selection

// The tune, in semitones above its first note.
const tune = [
  0, 0, 7, 7, 9, 11, 12, 9, 7, 5, 5, 4, 4, 2, 2, 0, 7, 7, 7, 5, 5, 4, 4, 4, 2, 7, 7, 7, 5, 7, 9, 5,
  4, 2, 2, 0,
]

const first_note_hertz = 523.25

live muting = storage.slot("muted", false)
pub live is_muted = @muting.value

pub fn toggle() { @muting.set(not @is_muted) }

// A browser allows sound only after a click or a key press, so this is made for the first note.
var audio: AudioContext? = none

live progress: Progress? = if selection.bedroom is some(bedroom)
    and playback.elapsed is some(elapsed) {
  Progress(bedroom.run, elapsed)
} else {
  none
}

task play {
  run while not @is_muted
  restart on @progress

  heard = @progress else return
  match heard.state {
    :counting if heard.count == 0 => {}
    :counting => pluck([tune[(heard.count - 1) % tune.size]], seconds: 0.7)
    :asleep => pluck([-12, -5, 0, 4], seconds: 2.5)
    :awake => pluck([-18, -17], seconds: 0.6)
  }
}

fn pluck(chord: [Int], seconds: F64 = 1.0) {
  if @audio is none and window.supports("AudioContext") { @audio = AudioContext() }
  context = @audio else return
  now = context.current_time
  volume = GainNode(context)
  volume.gain.set_value_at_time(0.07, now)
  volume.gain.exponential_ramp_to_value_at_time(0.0005, now + seconds)
  volume.connect(context.destination)
  for semitones in chord {
    hertz = first_note_hertz * F64(2).pow(F64(semitones) / 12.0)
    tone = OscillatorNode(context, frequency: hertz, type: :triangle)
    tone.connect(volume)
    tone.start(now)
    tone.stop(now + seconds)
  }
}
