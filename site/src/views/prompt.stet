// A sentence or two on what the keypad is waiting for.
import ../rules/run { Run }
import ../rules/doubts { doubts_of }
import ../rules/winds { layers_of }
import ../rules/wording { clock, layer_notes }
import ../state/flights
import ../state/pad
import ../state/preferences

pub view Prompt(run: Run) {
  live time = clock(run.plan.seconds_at(pad.number))
  live called = run.called(flights.now)

  <div class="prompt">
    if pad.advice is some(advice) {
      <strong class="advice">{advice}</strong>
    } else if pad.earlier is not none {
      <strong>"Correcting {@time}"</strong>
      <span>"Type over either angle. The other stays as it is."</span>
    } else if pad.number < run.next_number() {
      <strong>"{@time} was missed"</strong>
      <span>"If you noted its angles, type them now. Otherwise press Missed."</span>
    } else if pad.number < @called {
      <strong class="advice">"Still on {@time}"</strong>
      <span>
        "{clock(run.plan.seconds_at(@called))} has been called since. "
        "Type what you read at {@time}, or press Missed."
      </span>
    } else if pad.is_ready {
      <strong>"Read the angles for {@time}"</strong>
      <span>"They belong to {@time} however long you take."</span>
    } else if run.is_counting(flights.now) {
      <strong>"Keep it on the crosshairs"</strong>
      <span>"At zero, stop turning and read both circles."</span>
      <LatestWind run={run}/>
    } else {
      <strong>"Nothing left to type"</strong>
    }
  </div>
}

// On a phone the drawings are below the keys, so the newest layer is repeated here.
view LatestWind(run: Run) {
  layer = layers_of(run).last() else return
  units = preferences.units

  <p class="latest">
    "{units.band(layer.bottom, layer.top)}: "
    <b>{units.wind(layer)}</b>
    for note in layer_notes(run, doubts_of(run), layer.span) { " · {note}" }
  </p>
}
