// The first screen, and the runs that this device has kept.
import icons { Icon }
import locale
import ../rules/logbook { Flight }
import ../rules/winds { layers_of }
import ../state/flights
import ../state/preferences
import ./sketches { LaunchField }

pub view Home(on.start, on.practice) {
  <div class="hero">
    <div class="field"><LaunchField/></div>
    <div class="words">
      <h1>"Pilot Balloon" <br/> " Wind Run"</h1>
      <p>
        "Let a small balloon go, and follow it through the theodolite. This page calls each "
        "sighting in soft tones, and has the wind at every height ready by the time you look up."
      </p>
      if flights.is_unreadable {
        <p class="unreadable" role="alert">
          "The runs that were last saved here can't be read. They haven't been erased, so don't clear "
          "this site's data if you need them. You can still start a new run."
        </p>
      }
      <div class="starts">
        <button class="primary" on.click={on.start()}>"Start a wind run"</button>
        <button on.click={on.practice()}>"Try a practice flight"</button>
      </div>
    </div>
  </div>
  <div class="below">
    if flights.all.is_empty() { <HowItWorks/> } else { <EarlierRuns/> }
  </div>
}

view HowItWorks() {
  <div class="how">
    <section>
      <h2>"Time gives the height"</h2>
      <p>"A balloon with a measured lift climbs at a nearly steady rate."</p>
    </section>
    <section>
      <h2>"Two angles give the place"</h2>
      <p>"Its bearing says which way it has gone, and its elevation how far."</p>
    </section>
    <section>
      <h2>"The drift is the wind"</h2>
      <p>"From one sighting to the next, it moves with that layer of air."</p>
    </section>
  </div>
}

view EarlierRuns() {
  <h2>"Earlier runs"</h2>
  <ul class="runs" tabindex="-1">
    for flight in flights.all {
      name = "{flight.title()}, {locale.date_time(flight.run.released_at)}"
      <li>
        <button class="plain open" on.click={flights.reopen(flight.id)}>
          <b>"{name} "</b>
          <small>{outcome(flight)}</small>
        </button>
        <button class="ghost delete" aria-label="Delete {name}" on.click={flights.delete(flight)}>
          <Icon name={icons.trash}/>
        </button>
      </li>
    }
  </ul>
}

fn outcome(flight: Flight) -> Text {
  layers = layers_of(flight.run)
  highest = layers.last() else return "No sightings"
  "{layers.size.with_noun("layer", "layers")}, up to {preferences.units.length(highest.top)}"
}
