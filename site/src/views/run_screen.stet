// A run that's open, under the controls that apply to all of it.
import icons { Icon }
import ../rules/logbook { Flight }
import ../rules/wording { Units }
import ../state/flights
import ../state/pacing
import ../state/preferences
import ./north_dialog { NorthDialog }
import ./tracking { Tracking }

pub view RunScreen(flight: Flight) {
  var is_correcting_north = false

  <div class="run">
    <header>
      <h1>
        if flight.is_practice() { "Practice" } else { "Wind run" }
      </h1>
      <UnitsChoice/>
      <TonesSwitch/>
      <button class="tool" aria-label="Correct north" on.click={@is_correcting_north = true}>
        <Icon name={icons.compass}/>
        <span class="wide-only">"Correct north"</span>
      </button>
      if flights.now < flight.run.released_at and flight.run.sightings.is_empty() {
        <button on.click={flights.remove(flight.id)}>"Not yet"</button>
      }
    </header>
    <Tracking flight={flight}/>
    if @is_correcting_north {
      <NorthDialog flight={flight} on.close={@is_correcting_north = false}/>
    }
  </div>
}

view UnitsChoice() {
  <select aria-label="Units" value={preferences.units} on.change={preferences.choose_units(value)}>
    for units in Units.all { <option value={units.name}>{units.label}</option> }
  </select>
}

view TonesSwitch() {
  live label = if pacing.is_audible { "Tones are on" } else { "Tones are off" }

  <button
    class="tool"
    class.silent={not pacing.is_audible}
    aria-label={@label}
    on.click={pacing.toggle_tones()}
  >
    <Icon name={if pacing.is_audible { icons.volume_2 } else { icons.volume_x }}/>
    <span class="wide-only">{@label}</span>
  </button>
}
