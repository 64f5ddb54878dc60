// The logbook, which is saved at every change so that a crash loses no sighting, and the time.
import storage
import widgets/toasts
import ../rules/choices { Setting }
import ../rules/logbook { Change, Flight, Logbook }
import ../rules/practice
import ../rules/run { North, Plan, Reference, Run, Sighting }
import ../rules/setup { Setup }
import ./speaker

// This is long enough to put the device down and lift the balloon clear.
const release_countdown = 5s

// Only `:unsent` outlasts a browser that's killed. Earlier versions used the ordinary area, whose
// logbook stands in until the first change.
live inherited = storage.slot("logbook", Logbook())
live saved = storage.slot("logbook", @inherited.value, area: :unsent)

pub live is_unreadable = @saved.is_unreadable or (@saved.found is none and @inherited.is_unreadable)
pub live all = @saved.value.flights
pub live open = @saved.value.open_flight()
pub live open_id = @open?.id
pub var now = Clock.now()

// The time is read afresh at each whole second of the run, so a late timer can't make it drift.
// That goes on after a finish, since the run can be resumed until its last moment.
task keep_time {
  restart on @open

  loop {
    @now = Clock.now()
    run = @open?.run else return
    if @now >= run.moment_of(run.plan.length) { return }
    await sleep(1s - (@now - run.released_at).ms().floor_mod(1000) * 1ms)
  }
}

pub fn release(setup: Setup, is_practice: Bool) {
  speaker.wake()
  plan = if is_practice { Plan { ..setup.plan(), length: practice.length } } else { setup.plan() }
  seed = if is_practice { some(Random.below(1_000_000)) } else { none }
  run = Run(plan, Clock.now() + release_countdown, north: North { reference: setup.reference })
  @saved.change(logbook => logbook.begin(run, seed))
}

pub fn record(id: Int, number: Int, sighting: Sighting?) {
  change_run(id, :record(number, sighting))
}

pub fn turn_north(id: Int, degrees: Int) { change_run(id, :turn_north(degrees)) }

pub fn name_north(id: Int, reference: Reference) { change_run(id, :name_north(reference)) }

pub fn add_climb(id: Int, step: Int) { change_run(id, :add_climb(step)) }

pub fn finish(id: Int) { change_run(id, :finish) }

pub fn resume(id: Int) {
  speaker.wake()
  change_run(id, :resume)
}

pub fn skip_wait(id: Int) { change_run(id, :skip_wait) }

pub fn choose(id: Int, setting: Setting) { change_run(id, :choose(setting)) }

fn change_run(id: Int, change: Change) {
  moment = Clock.now()
  @saved.change(logbook => logbook.change_run(id, change, moment))
}

pub fn reopen(id: Int) { @saved.change(logbook => logbook.open_id = id) }

pub fn close() { @saved.change(logbook => logbook.open_id = none) }

pub fn remove(id: Int) { @saved.change(logbook => logbook.remove(id)) }

pub action delete(flight: Flight) {
  overlap if running

  remove(flight.id)
  if await toasts.show_with_button("The run is deleted.", "Undo") {
    @saved.change(logbook => logbook.restore(flight))
  }
}
