// The two angles, and keys that are big enough for gloves.
import browser
import icons { Icon }
import page
import widgets/shortcuts { Command }
import ../rules/draft { Digit, Field, Key }
import ../rules/wording { degrees }
import ../state/pad
import ./bounce { bounce_guard }

pub const digits: List<Digit> = [7, 8, 9, 4, 5, 6, 1, 2, 3, 0]

const commands = digits.map(n => Command { id: Key.digit(n), label: "{n}", keys: "{n}" }) + [
  Command { id: Key.point, label: "Point", keys: "." },
  Command { id: Key.point, label: "Point", keys: "," },
  Command { id: Key.erase, label: "Erase", keys: "backspace" },
]

var listener = shortcuts.Listener()

// A second press of the big key would act on the next angle, and one of Missed on the next moment.
live enter_guard = bounce_guard()
live missed_guard = bounce_guard()

fn press_enter() {
  @missed_guard.drop()
  if @enter_guard.admits() { pad.enter() }
}

fn press_missed() {
  @enter_guard.drop()
  if @missed_guard.admits() { pad.mark_missed() }
}

// After a press of anything else, the next can't be a bounce.
fn drop_guards() {
  @enter_guard.drop()
  @missed_guard.drop()
}

// A press anywhere else on the page drops the guards, and so does the one that brought the keypad
// back. A touch between the keys doesn't. The listener lasts as long as `keypad` does.
fn hear_other_presses(keypad: HTMLElement) {
  drop_guards()
  keypad.closest("main")?.on_click(click => {
    if click.target?.as<Element>()?.closest(".keys") is none { drop_guards() }
  })
}

fn press(key: Key) {
  drop_guards()
  pad.press(key)
}

// A keyboard works the keypad too. Typing takes the focus to the big key, so Enter presses that
// and not whichever button was clicked last.
pub fn hear(event: KeyEvent) {
  if not (pad.is_ready and page.exists("#enter-key")) { return }
  press(@listener.press(event, commands) else return)
  Window.focus("enter-key")
}

pub view Keypad(time: Str) {
  <fieldset
    disabled={not pad.is_ready}
    aria-label="Angles at {time}"
    on.mount={hear_other_presses(element)}
  >
    <div class="fields">
      for field in Field.all { <Readout field={field} time={time}/> }
    </div>
    <div class="keys">
      for digit in digits {
        <button class.zero={digit == 0} on.click={press(:digit(digit))}>{digit}</button>
      }
      <button aria-label="Point" on.click={press(:point)}>"."</button>
      <button class="erase" aria-label="Erase" on.click={press(:erase)}>
        <Icon name={icons.delete}/>
      </button>
      <button class="missed" on.click={press_missed()}>"Missed"</button>
      <button id="enter-key" class="enter primary" on.click={press_enter()}>
        if pad.typing.field is :bearing { "Next" } else { "Save" }
      </button>
    </div>
  </fieldset>
}

// A sighting that's being corrected shows its saved angle faintly, until that's typed over.
view Readout(field: Field, time: Str) {
  <button
    class="readout plain"
    aria-pressed={pad.is_ready and pad.typing.field == field}
    on.click={pad.choose_field(field)}
  >
    <small>"{field.label} at {time}"</small>
    typed = pad.typing.typed(field)
    if not typed.is_empty() {
      <b>"{typed}°"</b>
    } else if pad.earlier is some(saved) {
      <b class="faint">
        "{degrees(if field is :bearing { saved.bearing } else { saved.elevation })}°"
      </b>
    } else {
      <b class="faint">"–"</b>
    }
  </button>
}
