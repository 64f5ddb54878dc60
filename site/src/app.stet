import widgets/toasts
import ./rules/run { North, Plan }
import ./state/flights
import ./state/speaker { Chimes, Speaker }
import ./views/keypad
import ./views/run_screen { RunScreen }

with Speaker = Chimes {}

view Page() {
  <main class="dark" on.keydown={keypad.hear(event)}>
    if flights.open is some(flight) {
      <RunScreen key={flight.id} flight={flight}/>
    } else {
      <button on.click={flights.release(Plan { interval: 30, climb_rate: 120 }, North {})}>
        "Count down to release"
      </button>
    }
    <toasts.ToastList/>
  </main>
}
