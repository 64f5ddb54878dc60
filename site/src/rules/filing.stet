// Which moment her angles go under. The whole rule is in this file:
//
// 1. They go under the moment that the keypad is on, which is `Pad.number`. The clock never moves
//    the keypad. It stays on a sighting until she saves it, marks it missed or picks another.
// 2. But if she began them after a later call, without picking their moment, she may have lost the
//    balloon and forgotten Missed. Only she knows, so Save asks, and offers `Pad.other_moment` too.
import json { Json }
import ./doubts { Doubt, retyped }
import ./draft { Draft, Field, Key }
import ./logbook { Flight }
import ./run { Run, Sighting }

// All that the keypad remembers about one run. Each sighting's number has its own entry, so
// half-typed angles can't end up under another moment.
pub data Pad is Json {
  pin: Pin? = none,
  entries: Map<Int, Entry> = Map(),

  // How many sightings had been called when she last answered with the keypad's own moment.
  called_at_answer: Int = 0,
}

// Picking or typing pins the keypad to a sighting, so that not even another tab's save moves it.
// `if_kept` is the answer to any doubt that the sighting was in when she picked it. A retype
// answers that doubt, even if its wind changes while she types.
pub data Pin is Json { number: Int, if_kept: Sighting? = none }

// `unfiled` has the draft's angles while Save is asking when they were read.
pub data Entry is Json {
  draft: Draft = Draft {},
  start: Start = :not_begun,
  unfiled: Sighting? = none,
}

// How she came to type an entry. This is the only record that she picked its moment herself.
pub type Start =
  | not_begun
  | after_call(number: Int)  // She just began typing, when this was the latest call.
  | picked                   // She picked its moment, and the keypad has stayed there since.
  | picked_earlier           // The keypad has left since, so the pick covers only what she'd typed.

pub Start is Json

pub fn Pad.number(self, run: Run) -> Int { @pin?.number else run.next_number() }

pub fn Pad.entry(self, run: Run) -> Entry { @entries.get(@number(run)) else Entry {} }

// The sighting that Save has to offer beside the keypad's, or none if it needn't ask.
fn Pad.other_moment(self, flight: Flight) -> Int? {
  spec on_keypad = @number(flight.run)

  // She's asked about each new, real sighting that she began after a call that she hasn't answered.
  claim (result is not none)
    == (flight.practice_seed is none
      and on_keypad > flight.run.sightings.size
      and @entry(flight.run).start is :after_call(called)
      and called > on_keypad
      and called > @called_at_answer)
  claim if result is some(latest) { @entry(flight.run).start == :after_call(latest) }

  // Neither answer replaces saved angles.
  claim if result is some(latest) {
    every passed in on_keypad..=latest { flight.run.sighting(passed) is none }
  }

  number = @number(flight.run)
  if flight.is_practice() or number < flight.run.next_number() { return none }
  :after_call(latest) = @entry(flight.run).start else return none
  if latest > max(number, @called_at_answer) { latest } else { none }
}

// What a press of the big key, which is Next or Save, comes to.
pub type Outcome = go_to_elevation | leave_unchanged | ask_when(Sighting) | file(Sighting)

// It fails with a `Problem` if an angle is missing or impossible.
pub fn Pad.outcome(self, flight: Flight) -> Outcome {
  // Save asks just when there's another moment to offer.
  claim if succeeds and result is :ask_when(_) { @other_moment(flight) is not none }
  claim if succeeds and result is :file(_) { @other_moment(flight) is none }

  (draft, earlier) = (@entry(flight.run).draft, flight.run.sighting(@number(flight.run)))
  if draft.field is :bearing {
    _ = draft.read_bearing(earlier)
    return :go_to_elevation
  }

  if draft.is_empty() and earlier is not none { return :leave_unchanged }
  typed = draft.read(earlier)
  if @other_moment(flight) is not none { return :ask_when(typed) }
  :file(if @pin?.if_kept is some(kept) { retyped(kept, typed) } else { typed })
}

// Angles that aren't filed until she says which of two sightings they are.
pub data MomentQuestion { sighting: Sighting, on_keypad: Int, latest: Int }

pub fn Pad.question(self, flight: Flight) -> MomentQuestion? {
  sighting = try @entry(flight.run).unfiled
  MomentQuestion { sighting, on_keypad: @number(flight.run), latest: try @other_moment(flight) }
}

pub fn Pad.ask_when(edit self, sighting: Sighting, run: Run) {
  @set_entry(Entry { ..@entry(run), unfiled: sighting }, run)
}

// She says that she read the angles at the sighting `chosen`, which is where they're then filed.
pub fn Pad.answer(edit self, chosen: Int, run: Run, now: Moment) {
  if chosen == @number(run) { @called_at_answer = run.called(now) }
  @clear(run)
  _ = @entries.swap_remove(chosen)
}

// Picking a moment says which she means, so it takes the place of being asked.
pub fn Pad.pick(edit self, chosen: Int, run: Run, doubts: [Doubt]) {
  claim @number(run) == chosen and @entry(run).start is :picked

  left = @number(run)
  if edit @entries.get(left) is some(entry) { entry.unfiled = none }
  if @pin?.number != chosen {
    @unpin()
    doubt = doubts.first_where(it => it.number() == chosen)
    @pin = Pin { number: chosen, if_kept: doubt?.kept() }
  }

  @entries.get_or_insert(chosen, Entry {}).start = :picked
}

// Erasing both angles counts as beginning again.
pub fn Pad.press(edit self, key: Key, run: Run, now: Moment) {
  var entry = Entry { ..@entry(run), unfiled: none }
  if entry.draft.is_empty() and entry.start is not :picked {
    entry.start = :after_call(run.called(now))
  }

  entry.draft.press(key)
  @set_entry(entry, run)
}

pub fn Pad.choose_field(edit self, field: Field, run: Run) {
  var entry = @entry(run)
  entry.draft.field = field
  @set_entry(entry, run)
}

pub fn Pad.fill(edit self, sighting: Sighting, run: Run) {
  @set_entry(Entry { ..@entry(run), draft: Draft.of(sighting) }, run)
}

// Drops what's been typed, and goes on to the first sighting that's still to type.
pub fn Pad.clear(edit self, run: Run) {
  number = @number(run)
  _ = @entries.swap_remove(number)
  @unpin()
}

// Goes on in the same way, but leaves what's been typed under its own moment.
pub fn Pad.unpin(edit self) {
  pin = @pin.take() else return
  if edit @entries.get(pin.number) is some(entry) and entry.start is :picked {
    entry.start = :picked_earlier
  }
}

fn Pad.set_entry(edit self, entry: Entry, run: Run) {
  number = @number(run)
  if @pin is none { @pin = Pin { number } }
  @entries[number] = entry
}
