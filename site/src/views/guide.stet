// The four steps before a release.
import json { Json }
import ../rules/angles { turned }
import ../rules/run { Reference }
import ../rules/setup { Balloon, Setup, intervals }
import ../rules/wording { degrees, north_name }
import ../state/preferences
import ./bounce { bounce_guard }
import ./controls { Choice, Nudge, Stepper }
import ./sketches

pub table Step | label: Str | title: Str {
  level        | "Level"    | "Level the theodolite"
  north        | "North"    | "Sight north"
  lift         | "Lift"     | "Check the lift"
  let_go       | "Let go"   | "Ready to let go"
}

pub Step is Json

const leveling = [
  "Tread the tripod's feet in, clear of trees, wires and fans.",
  "Line the level up with two foot screws, and turn them in opposite ways to center the bubble.",
  "Swing a quarter turn, and center it with the third screw. It should now hold all the way round.",
]

const circle_nudges: List<Nudge> = [
  Nudge { amount: 1, label: "0.1" },
  Nudge { amount: 10, label: "1" },
  Nudge { amount: 100, label: "10" },
]

// How far she has got. The page keeps this, so that a reload or a release that's called off loses
// none of it.
pub data Progress is Json {
  setup: Setup,
  is_practice: Bool,
  step: Step = :level,
  leveled: [Bool; 3] = [false; 3],
}

pub view Guide(edit progress: Progress, on.leave, on.release) {
  live step = @progress.step

  // The next step's buttons appear under her finger, where a second tap would skip that step.
  live guard = bounce_guard()

  fn go(steps: Int) {
    if not @guard.admits() { return }
    if @step is :let_go and steps > 0 { return on.release() }
    @progress.step = Step.all.get(Int(@step) + steps) else return on.leave()
    Window.focus("step-title")
  }

  <div class="guide">
    <nav aria-label="Steps">
      for i, other in Step.all key i {
        <button class="plain" aria-current={other == @step} on.click={@progress.step = other}>
          "{i + 1} {other.label}"
        </button>
      }
    </nav>
    <div class="sketch"><Sketch progress={@progress}/></div>
    <div class="step">
      if @progress.is_practice {
        <p class="practice">"This is practice, so you need no gear."</p>
      }
      <h1 id="step-title" tabindex="-1" autofocus>{@step.title}</h1>
      match @step {
        :level => <Level leveled={edit @progress.leveled}/>
        :north => <SightNorth setup={edit @progress.setup}/>
        :lift => <CheckLift setup={edit @progress.setup}/>
        :let_go => <LetGo setup={edit @progress.setup}/>
      }
      <footer>
        <button on.click={go(-1)}>"Back"</button>
        <button class="primary" on.click={go(1)}>
          match @step {
            :level => "It's level"
            :north => "North reads {degrees(@progress.setup.circle_at_north)}°"
            :lift => "The lift is right"
            :let_go => "Count down to release"
          }
        </button>
      </footer>
    </div>
  </div>
}

view Sketch(progress: Progress) {
  match progress.step {
    :level => <sketches.BubbleLevel steps_left={progress.leveled.count(is_done => not is_done)}/>
    :north => <sketches.Circle at_north={progress.setup.circle_at_north}/>
    :lift => <sketches.WeighOff grams={progress.setup.lift}/>
    :let_go => <sketches.Release/>
  }
}

view Level(edit leveled: [Bool; 3]) {
  <p>"A tilt here goes into every elevation, so take your time."</p>
  for i, instruction in leveling key i {
    <label><input type="checkbox" checked={edit @leveled[i]}/>{instruction}</label>
  }
}

view SightNorth(edit setup: Setup) {
  <p>
    "Point the telescope north, by a compass held well away from steel, or by the pole star or a "
    "known landmark. Zero the circle there. If yours won't zero, set what it reads."
  </p>
  <Choice
    label="You sighted"
    options={Reference.all}
    chosen={@setup.reference}
    on.choose={@setup.reference = value}
  >
    view name(reference) { {north_name(reference)} }
  </Choice>
  <Stepper
    label="The circle reads"
    shown="{degrees(@setup.circle_at_north)}°"
    nudges={circle_nudges}
    on.add={@setup.circle_at_north = turned(@setup.circle_at_north, value)}
  />
  <p>"Not sure of it? You can correct north afterward."</p>
}

view CheckLift(edit setup: Setup) {
  <p>
    "Out of the wind, hang a weight from the neck and fill until the balloon just hovers. That "
    "weight is its free lift. Take it off before you let go."
  </p>
  <Choice
    label="Balloon"
    options={Balloon.all}
    chosen={@setup.balloon}
    on.choose={@setup.choose_balloon(value)}
  >
    view name(balloon) { {balloon.label} }
  </Choice>
  <Stepper label="Free lift" shown="{@setup.lift} g" on.add={@setup.add_lift(value)}/>
  <Stepper
    label="Assumed climb"
    shown="{@setup.climb_rate()} m/min"
    on.add={@setup.add_climb_rate(value)}
  />
  <p>
    if @setup.own_climb_rate is none {
      "That's estimated from the lift. Change it if your own tables differ."
    } else {
      "That's your own figure. Changing the lift estimates it again."
    }
  </p>
}

view LetGo(edit setup: Setup) {
  <p class="caution">"Never follow the balloon near the sun. Mark that sighting as missed."</p>
  <p>
    "Three rising notes lead up to a long one. Let go on the first long note, and read your angles "
    "on each one after it. A low double note says that there are eight seconds to go."
  </p>
  <Choice
    label="Sight every"
    options={intervals}
    chosen={@setup.interval}
    on.choose={@setup.interval = value}
  >
    view name(seconds) { "{seconds} s" }
  </Choice>
  <p class="outlook">
    "Climbing {preferences.units.length(F64(@setup.climb_rate()))} a minute, the balloon gives you "
    "a wind for every {preferences.units.length(@setup.plan().height_at(1))}."
  </p>
  <p>"Stand beside the theodolite, and check that the sky is clear of aircraft."</p>
}
