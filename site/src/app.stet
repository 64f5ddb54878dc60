import site
import storage
import widgets/dialog
import widgets/toasts
import ./rules/run { Run }
import ./state/flights
import ./state/preferences
import ./state/speaker { Chimes, Speaker }
import ./views/guide { Guide, Progress }
import ./views/home { Home }
import ./views/keypad
import ./views/modal
import ./views/run_screen { RunScreen }

// A launch field often has no signal, so the page keeps a copy of itself.
const config = site.Config { base: "./", offline: site.Offline { files: ["icon.svg"] } }

with Speaker = Chimes {}

// No handler changes a run's sightings, north, climb or moments except as the logbook's claims
// allow.
claim never uses Run.record except [flights.change_run]
claim never uses Run.with_north except [flights.change_run]
claim never uses Run.with_climb except [flights.change_run]
claim never uses Run.hurry except [flights.change_run]

// Every dialog closes for printing, so none takes the place of the briefing or the practice
// warning.
claim never uses dialog.Dialog except [modal.Modal]
claim never uses dialog.AlertDialog except [modal.Modal]
claim never uses dialog.Sheet
claim never uses dialog.ConfirmDialog

live saved_progress = storage.slot<Progress?>("progress", none, area: :session)
var progress: Progress? = @saved_progress.value

task save_progress {
  restart on @progress

  if @progress != @saved_progress.value { @saved_progress.set(@progress) }
}

fn prepare(is_practice: Bool) {
  @progress = Progress { setup: preferences.last_setup, is_practice }
}

fn release() {
  ready = @progress else return
  if not ready.is_practice { preferences.remember(ready.setup) }
  flights.release(ready.setup, ready.is_practice)
}

fn go_home() {
  @progress = none
  flights.close()
}

view Page() {
  <main class="dark" on.keydown={keypad.hear(event)}>
    if flights.open is some(flight) {
      <RunScreen key={flight.id} flight={flight} on.close={go_home()}/>
    } else if @progress is some(progress) {
      <Guide progress={edit progress} on.leave={@progress = none} on.release={release()}/>
    } else {
      <Home on.start={prepare(is_practice: false)} on.practice={prepare(is_practice: true)}/>
    }
    <toasts.ToastList/>
  </main>
}
