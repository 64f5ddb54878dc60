// Corrects a finished run's climb rate. Each press takes effect at once.
import ../rules/logbook { Flight }
import ../state/flights
import ../state/preferences
import ./controls { Stepper }
import ./modal { Modal }

pub view ClimbCorrection(flight: Flight) {
  var is_open = false

  <button class="correct-climb" aria-haspopup="dialog" on.click={@is_open = true}>
    "Correct climb"
  </button>
  if @is_open {
    <ClimbDialog flight={flight} on.close={@is_open = false}/>
  }
}

// Nothing in it grows or shrinks with the rate, so a press moves no key.
view ClimbDialog(flight: Flight, on.close) {
  live rate = flight.run.plan.climb_rate

  <Modal label="Correcting the climb" needs_answer={true} on.close={on.close()}>
    <div class="stack">
      <h2>"Correct climb"</h2>
      <p class="muted">
        "Every speed, and every height above the field, changes in step with this rate. It was "
        "{flight.run.rate_at_release()} m/min at the release. If a sighting is then in doubt, you "
        "can answer under Keypad."
      </p>
      <Stepper
        label="Assumed climb"
        shown="{@rate} m/min"
        on.add={flights.add_climb(flight.id, value)}
      />
      if preferences.units.height is :foot {
        <p>"That's {preferences.units.length(F64(@rate))} a minute."</p>
      }
      <button class="primary" style.width="100%" autofocus on.click={on.close()}>"Done"</button>
    </div>
  </Modal>
}
