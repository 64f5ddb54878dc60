// The sound of each cue. It's behind a port so that a test can hear it.
import browser
import ../rules/cues { Cue }

pub port Speaker {
  wake()
  play(cue: Cue)
}

// A browser allows sound only after a press, so after a reload there's none until the first.
pub var is_awake = false
var audio: AudioContext? = none

pub fn wake() {
  Speaker.wake()
  @is_awake = true
}

pub data Chimes {}

pub Chimes is Speaker {
  fn wake(self) { start_audio() }

  // The count climbs a chord to a long octave, so she can tell where it is from any one note.
  fn play(self, cue: Cue) {
    match cue {
      :stand_by => {
        ring(392.0)
        ring(392.0, delay: 0.22)
      }
      :three => ring(523.25)
      :two => ring(659.25)
      :one => ring(783.99)
      :mark => {
        ring(1046.5, seconds: 1.6)
        ring(523.25, seconds: 1.6)
      }
    }
  }
}

action start_audio() {
  overlap if running

  if @audio is none and window.supports("AudioContext") { @audio = AudioContext() }
  context = @audio else return

  // A phone call or a locked screen suspends it.
  if context.state is not :running {
    await context.resume() catch _ {}
  }
}

// The note swells in, since one that starts at once has a click.
fn ring(frequency: F64, delay: F64 = 0.0, seconds: F64 = 0.4) {
  context = @audio else return

  // A suspended context would save its notes up, and play them all at the wrong time.
  if context.state is not :running { return }
  start = context.current_time + delay
  tone = OscillatorNode(context, frequency: frequency, type: :sine)
  volume = GainNode(context, gain: 0.0)
  volume.gain.set_value_at_time(0.0, start)
  volume.gain.linear_ramp_to_value_at_time(0.25, start + 0.02)
  volume.gain.exponential_ramp_to_value_at_time(0.001, start + seconds)
  tone.connect(volume)
  volume.connect(context.destination)
  tone.start(start)
  tone.stop(start + seconds)
}
