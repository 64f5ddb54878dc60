import widgets/toasts
import ./rules/run { North }
import ./state/flights
import ./state/preferences
import ./state/speaker { Chimes, Speaker }
import ./views/guide { Guide, Progress }
import ./views/keypad
import ./views/run_screen { RunScreen }

with Speaker = Chimes {}

var progress: Progress? = none

fn prepare() { @progress = Progress { setup: preferences.last_setup } }

fn release() {
  setup = @progress?.setup else return
  preferences.remember(setup)
  flights.release(setup.plan(), North { reference: setup.reference })
}

view Page() {
  <main class="dark" on.keydown={keypad.hear(event)}>
    if flights.open is some(flight) {
      <RunScreen key={flight.id} flight={flight}/>
    } else if @progress is some(progress) {
      <Guide progress={edit progress} on.leave={@progress = none} on.release={release()}/>
    } else {
      <button on.click={prepare()}>"Start a wind run"</button>
    }
    <toasts.ToastList/>
  </main>
}
