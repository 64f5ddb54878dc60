// Asks about a sighting as soon as it's saved. The countdown and the keys carry on meanwhile, so
// the question never costs her the next sighting.
import ../rules/doubts { Doubt }
import ../rules/filing { MomentQuestion }
import ../rules/run { Run }
import ../rules/wording { clock, clock_range, reading }
import ../state/pad
import ../state/preferences
import ./bounce { bounce_guard }

// A doubt about the angles whose moment she has just chosen appears under her finger, where a
// second tap would answer it unread. This guard has to outlast the question that raises it.
live after_moment = bounce_guard()

fn choose_moment(asked: MomentQuestion, chosen: Int) {
  @after_moment.raise()
  pad.answer(asked, chosen)
}

pub view WhichMoment(run: Run, asked: MomentQuestion) {
  on_keypad = clock(run.plan.seconds_at(asked.on_keypad))
  latest = clock(run.plan.seconds_at(asked.latest))
  skipped = clock_range(run.plan.seconds_at(asked.on_keypad), run.plan.seconds_at(asked.latest - 1))

  <div class="question">
    <strong>"When did you read {reading(asked.sighting)}?"</strong>
    <p>
      "The keypad is on {on_keypad}, but {latest} had been called when you began. "
      "Choosing {latest} leaves {skipped} as missed."
    </p>
    <button on.click={choose_moment(asked, asked.on_keypad)}>"It was {on_keypad}"</button>
    <button on.click={choose_moment(asked, asked.latest)}>"It was {latest}"</button>
  </div>
}

pub view Question(run: Run, doubt: Doubt) {
  // Keeping one doubt brings up the next. "Retype it" vouches for nothing, so it needn't wait.
  live after_keep = bounce_guard()

  sighting = run.sighting(doubt.number()) else return
  wind = preferences.units.wind(doubt.layer.wind())
  noun = if doubt.layer.span.is_averaged() { "averaged wind" } else { "wind" }

  <div class="question">
    <strong>"Was {clock(run.plan.seconds_at(doubt.number()))} really {reading(sighting)}?"</strong>
    <p>
      match doubt.reason {
        :too_fast => "That makes the {noun} {wind}, which is unusually strong. Check the elevation."
        :jump(expected) => {
          "The {noun} would jump to {wind}. Had it held steady, you'd have read {reading(expected)}."
        }
      }
      if doubt.other_suspect(run) is some(number) and run.sighting(number) is some(first) {
        " The slip may be at {clock(run.plan.seconds_at(number))}, which has {reading(first)}."
      }
    </p>
    <button on.click={if not @after_moment.is_up { pad.pick(doubt.number()) }}>
      "Retype it"
    </button>
    <button
      aria-busy={@after_keep.is_up}
      on.click={if not @after_moment.is_up and @after_keep.admits() { pad.keep(doubt) }}
    >
      "Yes, keep it"
    </button>
  </div>
}
