import ./rules/run { North, Plan }
import ./state/flights
import ./views/run_screen { RunScreen }

view Page() {
  <main class="dark">
    if flights.open is some(flight) {
      <RunScreen key={flight.id} flight={flight}/>
    } else {
      <button on.click={flights.release(Plan { interval: 30, climb_rate: 120 }, North {})}>
        "Count down to release"
      </button>
    }
  </main>
}
