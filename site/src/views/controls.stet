// Ways to choose and to set a number without a keyboard, for gloved hands.

pub view Choice<T: Equal + Owned + Copy>(
  label: Str,
  options: [T],
  chosen: T,
  name: view(T),
  on.choose: T,
) {
  <div class="control" role="group" aria-label={label}>
    <p>{label}</p>
    <div class="buttons">
      for i, option in options key i {
        <button aria-pressed={option == chosen} on.click={on.choose(option)}>name(option)</button>
      }
    </div>
  </div>
}

// `amount` is what a press adds, in the number's own unit.
pub data Nudge { key amount: Int, label: Text }

pub const ones_and_tens: List<Nudge> = [
  Nudge { amount: 1, label: "1" },
  Nudge { amount: 10, label: "10" },
]

pub view Stepper(label: Str, shown: Str, nudges: [Nudge] = ones_and_tens, on.add: Int) {
  <div class="control" role="group" aria-label={label}>
    <p>{label}<output>{shown}</output></p>
    <div class="buttons">
      for nudge in nudges.reversed() {
        <button aria-label="{label} −{nudge.label}" on.click={on.add(-nudge.amount)}>
          "−{nudge.label}"
        </button>
      }
      for nudge in nudges {
        <button aria-label="{label} +{nudge.label}" on.click={on.add(nudge.amount)}>
          "+{nudge.label}"
        </button>
      }
    </div>
  </div>
}
