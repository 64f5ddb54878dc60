// Asks about a sighting as soon as it's saved. The countdown and the keys carry on meanwhile, so
// the question never costs her the next sighting.
import ../rules/doubts { Doubt }
import ../rules/run { Run }
import ../rules/wording { clock, reading }
import ../state/pad
import ../state/preferences
import ./controls { bounce_time }

// The next question appears under her finger, where a glove's second tap would answer it unread.
fn keep(doubt: Doubt) {
  pad.keep(doubt)
  await sleep(bounce_time)
}

pub view Question(run: Run, doubt: Doubt) {
  sighting = run.sighting(doubt.number()) else return
  wind = preferences.units.wind(doubt.layer)
  noun = if doubt.layer.span.is_averaged() { "averaged wind" } else { "wind" }

  <div class="question">
    <strong>"Was {clock(run.plan.seconds_at(doubt.number()))} really {reading(sighting)}?"</strong>
    <p>
      match doubt.reason {
        :too_fast => "That makes the {noun} {wind}, which is unusually strong. Check the elevation."
        :jump(expected) => {
          "The {noun} would jump to {wind}. Had it held steady, you'd have read {reading(expected)}."
        }
      }
    </p>
    <button on.click={pad.pick(doubt.number())}>"Retype it"</button>
    <button on.click={await keep(doubt)}>"Yes, keep it"</button>
  </div>
}
