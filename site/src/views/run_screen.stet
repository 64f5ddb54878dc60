// A run that's open, under the controls that apply to all of it.
import icons { Icon }
import widgets/tabs
import ../rules/logbook { Flight, practice_warning }
import ../rules/wording { Units }
import ../state/flights
import ../state/pacing
import ../state/preferences
import ./briefing_choices { BriefingChoices }
import ./briefing_sheet { BriefingSheet }
import ./climb_correction { ClimbCorrection }
import ./field_table { FieldTable }
import ./north_dialog { NorthDialog }
import ./tracking { Tracking }

table Tab  | label: Str {
  briefing | "Briefing"
  sheet    | "Field sheet"
  keypad   | "Keypad"
}

pub view RunScreen(flight: Flight, on.close) {
  var is_correcting_north = false
  live is_finished = flight.run.ended_at is not none

  <div class="run">
    <header>
      if @is_finished {
        <button class="tool" aria-label="All runs" on.click={on.close()}>
          <Icon name={icons.arrow_left}/>
        </button>
      }
      <h1 tabindex="-1" autofocus>{flight.title()}</h1>
      <UnitsChoice/>
      if not @is_finished { <TonesSwitch/> }
      <button class="tool" aria-label="Correct north" on.click={@is_correcting_north = true}>
        <Icon name={icons.compass}/>
        <span class="wide-only">"Correct north"</span>
      </button>
      <StopOrResume flight={flight}/>
    </header>
    if flight.is_practice() { <p class="print-only">{practice_warning}</p> }
    if @is_finished { <Results flight={flight}/> } else { <Tracking flight={flight}/> }
    if @is_correcting_north {
      <NorthDialog flight={flight} on.close={@is_correcting_north = false}/>
    }
  </div>
}

// Finishing loses nothing and can be taken back, so it needs no "Are you sure?".
view StopOrResume(flight: Flight) {
  run = flight.run

  if flights.now < run.released_at and run.sightings.is_empty() {
    <button class="tool" on.click={flights.remove(flight.id)}>"Not yet"</button>
  } else if run.ended_at is none {
    <button class="tool" on.click={flights.finish(flight.id)}>"Finish"</button>
  } else if flights.now < run.moment_of(run.plan.length) {
    <button class="tool" on.click={flights.resume(flight.id)}>"Resume"</button>
  }
}

view Results(flight: Flight) {
  var selected = Tab.briefing
  live untyped = flight.run.called(flights.now) - flight.run.sightings.size

  <tabs.Tabs
    id="results"
    class="tabs"
    aria-label="Results"
    items={Tab.all}
    selected={@selected}
    on.select={@selected = value}
  >
    view label(tab) { {tab.label} }
  </tabs.Tabs>
  <tabs.Panel id="results" class="panel">
    match @selected {
      :briefing => {
        if @untyped > 0 {
          <p class="reminder">
            "{@untyped.with_noun("sighting was", "sightings were")} called but not typed. "
            "You can still add any that you read, under Keypad."
          </p>
        }
        // This high up, a glove's bounce can't land on a key of its dialog.
        if flight.can_correct_climb() { <ClimbCorrection flight={flight}/> }
        <BriefingChoices flight={flight}/>
        <BriefingSheet flight={flight}/>
      }
      :sheet => <FieldTable flight={flight}/>
      :keypad => <Tracking flight={flight}/>
    }
  </tabs.Panel>
}

view UnitsChoice() {
  <select aria-label="Units" value={preferences.units} on.change={preferences.choose_units(value)}>
    for units in Units.all { <option value={units.name}>{units.label()}</option> }
  </select>
}

view TonesSwitch() {
  live label = if pacing.is_audible { "Tones are on" } else { "Tones are off" }

  <button
    class="tool"
    class.silent={not pacing.is_audible}
    aria-label={@label}
    on.click={pacing.toggle_tones()}
  >
    <Icon name={if pacing.is_audible { icons.volume_2 } else { icons.volume_x }}/>
    <span class="wide-only">{@label}</span>
  </button>
}
