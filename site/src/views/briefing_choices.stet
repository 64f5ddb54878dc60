// The briefing's rows, field elevation and ceiling, on buttons that are big enough for gloves.
import icons { Icon }
import ../rules/choices { Choices, Refusal, Setting, Thickness, read_height, rows_name }
import ../rules/heights { Height, in_meters }
import ../rules/logbook { Flight }
import ../state/flights
import ../state/preferences
import ./controls { Choice }
import ./keypad { digits }
import ./modal { Modal }

const row_options: List<Thickness?> = [none, :thin, :medium, :thick]

table Level       | label: Str {
  field_elevation | "Field elevation"
  ceiling         | "Ceiling"
}

fn Level.setting(self, height: Height?) -> Setting {
  if self is :ceiling { :ceiling(height) } else { :field_elevation(height) }
}

fn Level.shown(self, choices: Choices) -> Text {
  height = if self is :ceiling { choices.ceiling } else { choices.field_elevation }
  height.map(it => preferences.units.length(in_meters(it))) else "None"
}

pub view BriefingChoices(flight: Flight) {
  var typing: Level? = none

  <div class="choices">
    <Choice
      label="Rows"
      options={row_options}
      chosen={flight.choices.thickness}
      on.choose={flights.choose(flight.id, :rows(value))}
    >
      view name(thickness) { {rows_name(thickness, preferences.units)} }
    </Choice>
    for level in Level.all {
      <button class="level" aria-haspopup="dialog" on.click={@typing = level}>
        <small>"{level.label} "</small>
        <b>{level.shown(flight.choices)}</b>
      </button>
    }
  </div>
  if @typing is some(level) {
    <HeightDialog flight={flight} level={level} on.close={@typing = none}/>
  }
}

// A phone's own keys are too small, so these stand in for them. A real keyboard works too.
view HeightDialog(flight: Flight, level: Level, on.close) {
  var typed = ""
  var refusal: Refusal? = none
  live units = preferences.units
  live zero = if level is :ceiling and flight.choices.field_elevation is none {
    "the launch point"
  } else {
    "sea level"
  }

  fn retype(text: Str) {
    (@typed, @refusal) = (text, none)
    Window.focus("height")
  }

  fn settle(height: Height?) {
    @refusal = flight.choices.refusal(level.setting(height))
    if @refusal is not none { return }
    flights.choose(flight.id, level.setting(height))
    on.close()
  }

  fn settle_typed() {
    height = read_height(@typed, @units) catch problem {
      @refusal = problem
      return
    }

    settle(height)
  }

  <Modal label={level.label} needs_answer={true} on.close={on.close()}>
    <form on.submit={settle_typed()}>
      <header>
        <h2>{level.label}</h2>
        <button type="button" on.click={on.close()}>"Cancel"</button>
      </header>
      <label>
        "In {@units.height.symbol} above {@zero}"
        <input
          id="height"
          inputmode="none"
          autocomplete="off"
          autofocus
          placeholder={level.shown(flight.choices)}
          value={edit @typed}
          on.input={@refusal = none}
        />
      </label>
      <div class="refusal"><p role="alert">{@refusal?.reason(@units) else ""}</p></div>
      <div class="digits">
        for digit in digits {
          <button type="button" class.zero={digit == 0} on.click={retype("{@typed}{digit}")}>
            {digit}
          </button>
        }
        <button
          type="button"
          class="erase"
          aria-label="Erase"
          on.click={retype(@typed.first_bytes(max(@typed.size - 1, 0)))}
        >
          <Icon name={icons.delete}/>
        </button>
        <button type="button" class="none" on.click={settle(none)}>"None"</button>
        <button class="set primary">"Set"</button>
      </div>
    </form>
  </Modal>
}
