// Angles that she begins after a later call may be for the keypad's moment, or she may have lost
// the balloon and forgotten Missed. Only she knows which.
import ./draft { Draft }
import ./logbook { Flight }

// The sighting that Save has to offer beside the keypad's `number`, or none if it needn't ask.
// `called_at_answer` is how many had been called when she last chose the keypad's.
pub fn other_moment(flight: Flight, number: Int, typed: Draft, called_at_answer: Int) -> Int? {
  // She's asked about each new, real sighting that she began after a call that she hasn't answered.
  claim (result is not none)
    == (flight.practice_seed is none
      and number > flight.run.sightings.size
      and typed.called_at_start is some(called)
      and called > number
      and called > called_at_answer)
  claim result is none or result == typed.called_at_start

  // Neither answer replaces saved angles.
  claim if result is some(latest) {
    every passed in number..=latest { flight.run.sighting(passed) is none }
  }

  if flight.is_practice() or number < flight.run.next_number() { return none }
  latest = try typed.called_at_start
  if latest > max(number, called_at_answer) { latest } else { none }
}
