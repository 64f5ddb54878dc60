// Works the open run's keypad: it stores each change to the `Pad`, and saves her sightings. Which
// moment they go under is decided in rules/filing.stet.
import storage
import widgets/toasts
import ../rules/doubts { Doubt, doubts_of, next_question, open_doubts_of }
import ../rules/draft { Draft, Field, Key }
import ../rules/filing { MomentQuestion, Pad }
import ../rules/logbook { Flight }
import ../rules/run { Run, Sighting }
import ../rules/wording { clock, reading }
import ./earlier_pads
import ./flights
import ./speaker

// Each run's pad, by its id. They're this tab's alone, so that two tabs' digits don't mix. What an
// earlier version left stands in until the first change.
live pads = storage.slot("pads", earlier_pads.all, area: :session)
live pad = if flights.open_id is some(id) and @pads.value.get(id) is some(it) { it } else { Pad {} }

var last_settled = 0
pub var advice: Text? = none

live ended_at = flights.open?.run.ended_at
live next_number = flights.open?.run.next_number() else 1
pub live number = flights.open.map(flight => @pad.number(flight.run)) else 1
pub live typing = flights.open.map(flight => @pad.entry(flight.run).draft) else Draft {}
pub live earlier = flights.open?.run.sighting(@number)
pub live is_ready = @number <= (flights.open?.run.called(flights.now) else 0)

pub live moment_question = if flights.open is some(flight) { @pad.question(flight) } else { none }
live doubts = flights.open.map(flight => doubts_of(flight.run)) else []
pub live open_doubts = flights.open.map(flight => open_doubts_of(flight.run)) else []

// A doubt's question steps aside while she's typing or has gone back, but not for a stray press.
live is_busy = @number < @next_number or (@pad.pin is not none and not @typing.is_empty())
pub live doubt_question = if @is_busy { none } else { next_question(@open_doubts, @last_settled) }

task start_afresh {
  restart on flights.open_id

  @last_settled = 0
  @advice = none
}

// She may have picked the coming sighting, which now won't be called.
task follow_finish {
  restart on @ended_at

  @advice = none
  run = flights.open?.run else return
  if run.ended_at is not none and @number > run.called(Clock.now()) {
    change_pad((pad, _) => pad.unpin())
  }
}

// Every change to the pad goes through this, and withdraws any advice about the last press.
fn change_pad(change: fn(edit Pad, Run)) {
  flight = flights.open else return
  @advice = none
  var changed = @pad
  change(edit changed, flight.run)
  id = flight.id
  if changed != @pad { @pads.change(all => all[id] = changed) }
}

pub fn pick(chosen: Int) {
  speaker.wake()
  change_pad((pad, run) => pad.pick(chosen, run, @doubts))
}

pub fn choose_field(field: Field) {
  speaker.wake()
  change_pad((pad, run) => pad.choose_field(field, run))
}

pub fn press(key: Key) {
  if not @is_ready { return }
  speaker.wake()
  change_pad((pad, run) => pad.press(key, run, Clock.now()))
}

pub fn fill(sighting: Sighting) {
  speaker.wake()
  change_pad((pad, run) => pad.fill(sighting, run))
}

pub fn leave_unchanged() { change_pad((pad, run) => pad.clear(run)) }

// Goes from the bearing to the elevation, and from there saves the sighting.
pub fn enter() {
  flight = flights.open else return
  outcome = @pad.outcome(flight) catch problem {
    choose_field(problem.field)
    @advice = problem.advice
    return
  }

  match outcome {
    :go_to_elevation => choose_field(:elevation)
    :leave_unchanged => leave_unchanged()
    :ask_when(sighting) => {
      speaker.wake()
      change_pad((pad, run) => pad.ask_when(sighting, run))
    }
    :file(sighting) => settle(@number, sighting, (pad, run) => pad.clear(run))
  }
}

pub fn answer(asked: MomentQuestion, chosen: Int) {
  settle(chosen, asked.sighting, (pad, run) => pad.answer(chosen, run, Clock.now()))
}

// Missed is the key above Save, so it leaves what's been typed, in case her glove slipped.
pub fn mark_missed() { settle(@number, none, (pad, _) => pad.unpin()) }

pub fn keep(doubt: Doubt) {
  flight = flights.open else return
  save(flight, doubt.number(), doubt.kept())
}

// Saves a sighting or a gap. The pad moves on first, since a save can change its number.
fn settle(at: Int, sighting: Sighting?, move_on: fn(edit Pad, Run)) {
  flight = flights.open else return
  change_pad(move_on)
  save(flight, at, sighting)
  @last_settled = at
}

// With her eye on the sky, she may type a new sighting over an old one that she'd picked. So
// whatever replaces saved angles can be undone, even an Undo.
fn save(flight: Flight, at: Int, sighting: Sighting?) {
  speaker.wake()
  flights.record(flight.id, at, sighting)
  replaced = flight.run.sighting(at) else return
  if sighting.map(reading) == reading(replaced) { return }
  time = clock(flight.run.plan.seconds_at(at))
  offer_undo("{time} is now {sighting.map(reading) else "a gap"}.", flight.id, at, replaced)
}

action offer_undo(notice: Text, id: Int, at: Int, replaced: Sighting) {
  overlap if running

  if await toasts.show_with_button(notice, "Undo") {
    flight = flights.all.first_where(it => it.id == id) else return
    save(flight, at, replaced)
  }
}
