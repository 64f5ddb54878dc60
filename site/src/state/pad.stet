// Which sighting the keypad is on, and what's been typed. The clock never moves the keypad: it
// stays on a sighting until she saves it, marks it missed or picks another.
import json { Json }
import storage
import widgets/toasts
import ../rules/doubts { Doubt, doubts_of, next_question, open_doubts_of, retyped }
import ../rules/draft { Draft, Field, Key }
import ../rules/lateness { other_moment }
import ../rules/logbook { Flight }
import ../rules/run { Sighting }
import ../rules/wording { clock, degrees, reading }
import ./flights
import ./speaker

// Each sighting has its own draft, so half-typed angles can't end up under another moment or run.
// They're this tab's alone, so that two tabs' digits don't mix.
live drafts = storage.slot("drafts", Map<Text, Draft>(), area: :session)
live draft_key = "{flights.open_id else 0}/{@number}"

// For each run, how many sightings had been called when she last chose the keypad's moment.
data Answers is Json { called: Map<Int, Int> = Map() }

live answers = storage.slot("answers", Answers {}, area: :session)

// Typing makes a pick too, but only her own says that she knows which moment the keypad is on.
// `if_kept` is the answer to any doubt that it was in then. A retype answers that doubt, even if
// its wind changes while she types.
data Pick is Json { number: Int, is_own: Bool = false, if_kept: Sighting? = none }

// Each run's pick lasts as long as its drafts, or she'd lose sight of what she had typed.
live picks = storage.slot("picks", Map<Int, Pick>(), area: :session)
live picked = @picks.value.get(flights.open_id else 0)

var last_settled = 0
pub var advice: Text? = none

live ended_at = flights.open?.run.ended_at
live next_number = flights.open?.run.next_number() else 1
pub live number = @picked?.number else @next_number
pub live typing = @drafts.value.get(@draft_key) else Draft {}
pub live earlier = flights.open?.run.sighting(@number)
pub live is_ready = @number <= (flights.open?.run.called(flights.now) else 0)

live doubts = flights.open.map(flight => doubts_of(flight.run)) else []
pub live open_doubts = flights.open.map(flight => open_doubts_of(flight.run)) else []

// The question steps aside while she's typing or has gone back, but not for a stray press.
live is_busy = @number < @next_number or (@picked is not none and not @typing.is_empty())
pub live question = if @is_busy { none } else { next_question(@open_doubts, @last_settled) }

// Angles that aren't filed until she says which of two sightings they are.
pub data Held { sighting: Sighting, on_keypad: Int, latest: Int }

live called_at_answer = @answers.value.called.get(flights.open_id else 0) else 0

live latest_offered =
  flights.open.map(flight => other_moment(flight, @number, @typing, @called_at_answer)) else none

pub live held = if @typing.held is some(sighting) and @latest_offered is some(latest) {
  some(Held { sighting, on_keypad: @number, latest })
} else {
  none
}

task start_afresh {
  restart on flights.open_id

  @last_settled = 0
  @advice = none
}

// She may have picked the coming sighting, which now won't be called.
task follow_finish {
  restart on @ended_at

  @advice = none
  run = flights.open?.run else return
  if run.ended_at is not none and @number > run.called(Clock.now()) { return_to_next() }
}

// Picking a moment says which she means, so it takes the place of being asked.
pub fn pick(chosen: Int) {
  if @typing.held is not none { set_draft(Draft { ..@typing, held: none }) }
  stay_on(chosen)
  set_pick(@picked.map(it => Pick { ..it, is_own: true }))
  if not @typing.is_empty() { set_draft(Draft { ..@typing, called_at_start: none }) }
}

fn stay_on(chosen: Int) {
  speaker.wake()
  if @picked?.number != chosen {
    doubt = @doubts.first_where(it => it.number() == chosen)
    set_pick(Pick { number: chosen, if_kept: doubt?.kept() })
  }

  @advice = none
}

fn set_pick(chosen: Pick?) {
  id = flights.open_id else return
  if chosen == @picked { return }
  @picks.change(all => if chosen is some(it) { all[id] = it } else { _ = all.swap_remove(id) })
}

pub fn choose_field(field: Field) {
  stay_on(@number)
  set_draft(Draft { ..@typing, field })
}

pub fn press(key: Key) {
  run = flights.open?.run else return
  if not @is_ready { return }

  // Once she's begun, not even a save from another tab moves the keypad on.
  stay_on(@number)
  var pressed = Draft { ..@typing, held: none }
  if pressed.is_empty() {
    pressed.called_at_start = if @picked?.is_own == true { none } else { run.called(Clock.now()) }
  }

  pressed.press(key)
  set_draft(pressed)
}

pub fn fill(sighting: Sighting) {
  stay_on(@number)
  set_draft(Draft {
    bearing: degrees(sighting.bearing),
    elevation: degrees(sighting.elevation),
    field: :elevation,
  })
}

fn set_draft(typed: Draft) {
  key = @draft_key
  @drafts.change(all => all[key] = typed)
}

fn drop_draft() {
  key = @draft_key
  _ = @drafts.change(all => all.swap_remove(key))
}

// Goes from the bearing to the elevation, and from there saves the sighting.
pub fn enter() {
  {
    if @typing.field is :bearing {
      _ = @typing.read_bearing(@earlier)
      choose_field(:elevation)
    } else if @typing.is_empty() and @earlier is not none {
      leave_unchanged()
    } else {
      typed = @typing.read(@earlier)
      if @latest_offered is none {
        settle(if @picked?.if_kept is some(kept) { retyped(kept, typed) } else { typed })
      } else {
        stay_on(@number)
        set_draft(Draft { ..@typing, held: typed })
      }
    }
  } catch problem {
    choose_field(problem.field)
    @advice = problem.advice
  }
}

pub fn file_on_keypad(asked: Held) {
  flight = flights.open else return
  (id, called) = (flight.id, flight.run.called(Clock.now()))
  @answers.change(all => all.called[id] = called)
  settle(asked.sighting)
}

pub fn file_at_latest(asked: Held) {
  drop_draft()
  stay_on(asked.latest)
  settle(asked.sighting)
}

pub fn mark_missed() { settle(none) }

pub fn keep(doubt: Doubt) {
  flight = flights.open else return
  save(flight, doubt.number(), doubt.kept())
}

fn settle(sighting: Sighting?) {
  flight = flights.open else return
  settled = @number

  // Missed is the key above Save, so it leaves what's been typed, in case her glove slipped.
  if sighting is not none { drop_draft() }
  save(flight, settled, sighting)
  @last_settled = settled
  return_to_next()
}

// With her eye on the sky, she may type a new sighting over an old one that she'd picked. So
// whatever replaces saved angles can be undone, even an Undo.
fn save(flight: Flight, at: Int, sighting: Sighting?) {
  speaker.wake()
  flights.record(flight.id, at, sighting)
  replaced = flight.run.sighting(at) else return
  if sighting.map(reading) == reading(replaced) { return }
  time = clock(flight.run.plan.seconds_at(at))
  offer_undo("{time} is now {sighting.map(reading) else "a gap"}.", flight.id, at, replaced)
}

action offer_undo(notice: Text, id: Int, at: Int, replaced: Sighting) {
  overlap if running

  if await toasts.show_with_button(notice, "Undo") {
    flight = flights.all.first_where(it => it.id == id) else return
    save(flight, at, replaced)
  }
}

pub fn leave_unchanged() {
  drop_draft()
  return_to_next()
}

fn return_to_next() {
  set_pick(none)
  @advice = none
}
