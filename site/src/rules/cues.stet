// The tones that pace her while her eye is on the eyepiece.
import ./run { Plan }

pub type Cue = stand_by | three | two | one | mark

// The tone for this many whole seconds after the release, which is counted down like a sighting.
pub fn cue_at(plan: Plan, second: Int) -> Cue? {
  // The mark sounds at the release and at each sighting's moment, and at no other time.
  claim (result is some(:mark))
    == (second % plan.interval == 0 and 0 <= second / plan.interval <= plan.length)

  if not (-3 <= second <= plan.seconds_at(plan.length)) { return none }
  match (-second).floor_mod(plan.interval) {
    0 => :mark
    1 => :one
    2 => :two
    3 => :three
    8 => :stand_by
    else => none
  }
}

test "the tones count down to the release and to each sighting, and then stop" {
  plan = Plan { interval: 20, climb_rate: 120, length: 1 }
  var heard = List<Text>()
  for second in -60..60 {
    if cue_at(plan, second) is some(cue) { heard.push("{second} {cue.name}") }
  }

  expect heard.join(", ")
    == "-3 three, -2 two, -1 one, 0 mark, 12 stand_by, 17 three, 18 two, 19 one, 20 mark"
}
