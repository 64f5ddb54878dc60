// Corrects north, during a run or long after it. Each press takes effect at once.
import ../rules/doubts { doubts_of }
import ../rules/labels { layer_labels, with_labels }
import ../rules/logbook { Flight }
import ../rules/run { Reference }
import ../rules/winds { layers_of }
import ../rules/wording { north_name, signed_degrees }
import ../state/flights
import ../state/preferences
import ./controls { Choice, Stepper }
import ./modal { Modal }

pub view NorthDialog(flight: Flight, on.close) {
  live north = flight.run.north

  <Modal label="Correcting north" on.close={on.close()}>
    <div class="stack">
      <h2>"Correct north"</h2>
      <p class="muted">
        "Every direction turns by the same angle, and no speed or height changes. If a landmark "
        "that should be at 100° came out at 96°, add 4. To go from magnetic to true north, add an "
        "east declination or take off a west one."
      </p>
      <Stepper
        label="Turn clockwise by"
        shown={signed_degrees(@north.correction)}
        on.add={flights.turn_north(flight.id, value)}
      />
      <Choice
        label="Label the directions as from"
        options={Reference.all}
        chosen={@north.reference}
        on.choose={flights.name_north(flight.id, value)}
      >
        view name(reference) { {north_name(reference)} }
      </Choice>
      if layers_of(flight.run).first() is some(lowest) {
        labels = layer_labels(flight.run, doubts_of(flight.run), lowest.span)
        <p>
          "The lowest wind is now {with_labels(preferences.units.wind(lowest.wind()), labels)}."
        </p>
      }
      <button class="primary" style.width="100%" autofocus on.click={on.close()}>"Done"</button>
    </div>
  </Modal>
}
