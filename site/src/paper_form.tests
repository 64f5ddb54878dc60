// Works the page by generated steps, beside a plain model of where each sighting belongs.
import test_tabs { BrowserTab, css, wait }
import ./rules/run { Sighting }
import ./rules/sample_runs { gap_labels, run_with, seen }
import ./rules/wording { clock, reading }
import ./state/speaker { Speaker }
import ./steps {
  Silence, answers_offered, go_through, key_in, press_and_pause, press_keys, released, sight,
  stored_run,
}

with test_tabs, Speaker = Silence {}

type Degrees = Int where 1 <= it <= 89

type Interruption = reload | finish_and_resume

// If she's behind, `is_latest` says that she read these at the latest call, and forgot Missed.
data Entry {
  bearing: Degrees,
  elevation: Degrees,
  is_latest: Bool,
  is_slow: Bool,
  midway: Interruption?,
}

type Step =
  | dawdle
  | pick(u8)
  | brush_keypad
  | sight(Entry)
  | miss
  | keep
  | turn_north
  | interrupt(Interruption)

// What she'd have on a paper form, with her pencil on the line `picked`. `caught_up_at` is when she
// last said that she was typing an earlier line.
data Form {
  seconds: Int,
  lines: List<Sighting?> = [],
  picked: Int? = none,
  caught_up_at: Int = 0,
  turn: Int = 0,
}

fn Form.number(self) -> Int { @picked else (@lines.size + 1) }

fn Form.write(edit self, sighting: Sighting?) {
  line = @number()
  while @lines.size < line { @lines.push(none) }
  @lines[line - 1] = sighting
  @picked = none
}

fn wait_for_call(edit form: Form) {
  seconds = max(form.number() * 30 - form.seconds, 0)
  wait(1s * seconds)
  form.seconds += seconds
}

// Nothing moves her pencil, unless she finishes while it's on a line that hasn't been called.
fn interrupt(tab: BrowserTab, edit form: Form, interruption: Interruption) {
  if interruption is :reload { return tab.reload() }
  go_through(tab, ["Finish", "Resume"])
  if form.number() * 30 > form.seconds { form.picked = none }
}

fn type_entry(tab: BrowserTab, edit form: Form, entry: Entry) {
  latest = form.seconds / 30
  is_unclear = form.picked is none and latest > form.number() and latest * 30 > form.caught_up_at
  press_keys(tab, "{entry.bearing}")
  if entry.is_slow {
    wait(20s)
    form.seconds += 20
  }

  if entry.midway is some(interruption) { interrupt(tab, edit form, interruption) }
  key_in(tab, "", "{entry.elevation}")
  answers = [form.number(), latest].map(line => "It was {clock(line * 30)}")
  offered = answers_offered(tab).filter(label => label.starts_with("It was"))
  expect offered == if is_unclear { answers } else { [] }
  if is_unclear and entry.is_latest {
    tab.click(answers[1])
    form.picked = latest
  } else if is_unclear {
    tab.click(answers[0])
    form.caught_up_at = form.seconds
  }

  form.write(seen(entry.bearing * 10, entry.elevation * 10))
}

fn take_step(tab: BrowserTab, edit form: Form, step: Step) {
  match step {
    :dawdle => {
      wait(47s)
      form.seconds += 47
    }
    :pick(choice) => {
      line = Int(choice) % (form.seconds / 30 + 1) + 1
      tab.click(css(".schedule li:nth-child({line}) button"))
      form.picked = line
    }
    :brush_keypad => {
      wait_for_call(edit form)
      tab.click("Erase")
    }
    :sight(entry) => {
      wait_for_call(edit form)
      type_entry(tab, edit form, entry)
    }
    :miss => {
      wait_for_call(edit form)
      press_and_pause(tab, "Missed")
      form.seconds += 1
      form.write(none)
    }
    :keep => if tab.is_visible("Yes, keep it") {
      wait(1s)
      form.seconds += 1
      tab.click("Yes, keep it")
    }
    :turn_north => {
      go_through(tab, ["Correct north", "Turn clockwise by −10", "Done"])
      form.turn -= 10
    }
    :interrupt(interruption) => interrupt(tab, edit form, interruption)
  }
}

test "what's saved and labeled agrees with a paper form" (steps: [Step; 12]) {
  set_time_limit(120s)
  tab = released()
  wait(65s)
  var form = Form { seconds: 65 }
  for step in steps {
    take_step(tab, edit form, step)
    saved = stored_run(tab)
    expect saved.sightings.map(it => it.map(reading)) == form.lines.map(it => it.map(reading))
    expect saved.north.correction == form.turn
    expect tab.is_visible("Bearing at {clock(form.number() * 30)}")

    labels = gap_labels(run_with(form.lines)).filter(label => label != "")
    notes = tab.texts(css(".profile small"))
    expect notes.filter(note => note.starts_with("Averaged")) == labels.reversed()
    expect tab.count(css(".gap-key span")) == labels.size
    expect tab.count(css(".leg.averaged")) == labels.size
    is_on_new_line = form.number() > form.lines.size
    expect tab.is_visible("Retype it") == (notes.has("In doubt") and is_on_new_line)
  }
}
