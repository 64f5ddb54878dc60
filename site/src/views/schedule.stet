// A button for each sighting's moment, which says how it stands and puts the keypad on it.
import ../rules/run { Run }
import ../rules/wording { clock }
import ../state/flights
import ../state/pad

table Standing | label: Str {
  seen         | "seen"
  doubted      | "in doubt"
  missed       | "missed"
  waiting      | "to type"
  coming       | "next"
}

fn standing_of(run: Run, number: Int, called: Int) -> Standing {
  if number > called { return :coming }
  if number >= run.next_number() { return :waiting }
  if pad.open_doubts.any(doubt => doubt.number() == number) { return :doubted }
  if run.sighting(number) is none { :missed } else { :seen }
}

pub view Schedule(run: Run) {
  live called = run.called(flights.now)
  live last = if run.is_counting(flights.now) { @called + 1 } else { @called }

  <div class="schedule">
    <ol aria-label="Sightings">
      for number in 1..=@last {
        standing = standing_of(run, number, @called)
        time = clock(run.plan.seconds_at(number))
        <li>
          <button
            class="plain is-{standing.name}"
            aria-label="{time} {standing.label}"
            aria-pressed={number == pad.number}
            on.click={pad.pick(number)}
          >
            <b>"{time} "</b>
            <small>{standing.label}</small>
          </button>
        </li>
      }
    </ol>
  </div>
}
