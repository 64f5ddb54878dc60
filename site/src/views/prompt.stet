// A sentence or two on what the keypad is waiting for.
import ../rules/doubts { doubts_of }
import ../rules/labels { layer_labels }
import ../rules/logbook { Flight }
import ../rules/practice { careful_reading, first_reading }
import ../rules/run { Run }
import ../rules/winds { layers_of }
import ../rules/wording { clock, reading }
import ../state/flights
import ../state/pad
import ../state/preferences

pub view Prompt(flight: Flight) {
  live time = clock(flight.run.plan.seconds_at(pad.number))

  <div class="prompt">
    if not pad.is_ready {
      <Waiting flight={flight}/>
    } else if flight.practice_seed is some(seed) {
      <MadeUpAngles run={flight.run} seed={seed} time={@time}/>
    } else {
      <AnglesWanted run={flight.run} time={@time}/>
    }
  </div>
}

view AnglesWanted(run: Run, time: Str) {
  called = run.called(flights.now)

  if pad.advice is some(advice) {
    <strong class="advice">{advice}</strong>
  } else if pad.earlier is not none {
    <strong>"Correcting {time}"</strong>
    <span>"Type over either angle, as it was at {time}."</span>
    <button on.click={pad.leave_unchanged()}>"Leave it as it is"</button>
  } else if pad.number < run.next_number() {
    <strong>"{time} was missed"</strong>
    <span>"If you noted its angles, type them now. Otherwise press Missed."</span>
  } else if pad.number < called {
    <strong class="advice">"Still on {time}"</strong>
    <span>
      "{clock(run.plan.seconds_at(called))} has been called since. "
      "Type what you read at {time}, or press Missed."
    </span>
  } else {
    <strong>"Read the angles for {time}"</strong>
    <span>"They belong to {time} however long you take."</span>
  }
}

view MadeUpAngles(run: Run, seed: Int, time: Str) {
  is_second_look = pad.number < run.next_number()
  angles = if is_second_look {
    careful_reading(seed, run.plan, pad.number)
  } else {
    first_reading(seed, run.plan, pad.number)
  }

  if angles is some(sighting) {
    if pad.advice is some(advice) {
      <span class="advice">{advice}</span>
    } else if is_second_look {
      <span>"On a second look, {time} reads"</span>
    } else {
      <span>"At {time}, the bearing and elevation read"</span>
    }
    <strong class="angles">{reading(sighting)}</strong>
    <button on.click={pad.fill(sighting)}>"Type it for me"</button>
  } else {
    <strong>"A cloud hid the balloon at {time}"</strong>
    <span>"Press Missed, and the wind will be averaged across the gap."</span>
  }
}

view Waiting(flight: Flight) {
  if not flight.run.is_counting(flights.now) {
    <strong>"Nothing left to type"</strong>
    if flight.run.ended_at is none {
      <button on.click={flights.finish(flight.id)}>"See the briefing"</button>
    }
    return
  } else if flight.is_practice() {
    if flight.run.sightings.is_empty() {
      <span>"At each long note, made-up angles will appear here for you to type."</span>
    }
    <button on.click={flights.skip_wait(flight.id)}>"Skip the wait"</button>
  } else {
    <strong>"Keep it on the crosshairs"</strong>
    <span>"At each long note, read both circles."</span>
  }
  <LatestWind run={flight.run}/>
}

// On a phone the drawings are below the keys, so the newest layer is repeated here.
view LatestWind(run: Run) {
  layer = layers_of(run).last() else return
  units = preferences.units

  <p class="latest">
    "{units.between(layer.bottom, layer.top)}: "
    <b>{units.wind(layer.wind())}</b>
    for i, label in layer_labels(run, doubts_of(run), layer.span) key i { " · {label.text()}" }
  </p>
}
