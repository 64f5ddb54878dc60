// Sounds the countdown, and keeps the device awake to do it.
import browser
import ../rules/cues { cue_at }
import ./flights
import ./speaker { Speaker }

var is_muted = false
var screen_lock: WakeLockSentinel? = none

pub live is_audible = speaker.is_awake and not @is_muted

live second =
  flights.open.map(flight => (flights.now - flight.run.released_at).ms().floor_div(1000))

live is_counting = flights.open?.run.is_counting(flights.now) else false

pub fn toggle_tones() {
  @is_muted = @is_audible
  speaker.wake()
}

// Only the current second's cue is played, so those that a sleeping device missed aren't made up.
task sound_cues {
  restart on @second

  run = flights.open?.run else return
  cue = cue_at(run.plan, @second else return) else return
  if @is_audible and run.ended_at is none { Speaker.play(cue) }
}

// The browser drops the lock whenever the page is hidden. If it refuses one, the run goes on.
task keep_screen_on {
  restart on @is_counting

  if @screen_lock.take() is some(held) {
    await held.release() catch _ {}
  }

  while @is_counting and navigator.supports("wakeLock") {
    @screen_lock = await navigator.wake_lock.request() catch _ { none }
    await Window.wait_for(["visibilitychange"])
  }
}

task wake_speaker_on_return {
  run while @is_audible

  loop {
    await Window.wait_for(["visibilitychange"])
    if Window.is_visible() { speaker.wake() }
  }
}
