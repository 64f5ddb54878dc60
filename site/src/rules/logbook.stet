// Every run that this device has kept, and which of them is on the screen.
import json { Json }
import ./choices { Choices, Setting }
import ./run { North, Plan, Reference, Run, Sighting, recorded }

pub data Flight is Json {
  key id: Int,
  run: Run,
  practice_seed: Int? = none,
  choices: Choices = Choices(),
}

pub fn Flight.is_practice(self) -> Bool { @practice_seed is not none }

pub fn Flight.can_correct_climb(self) -> Bool { not @is_practice() and @run.ended_at is not none }

// This goes with made-up winds wherever they leave the screen.
pub const practice_warning = "Practice winds, not for flight"

pub fn Flight.title(self) -> Str {
  if @is_practice() { "Practice" } else { "Wind run" }
}

// Everything that can be done to a run once it's in the logbook.
pub type Change =
  | record(number: Int, sighting: Sighting?)
  | turn_north(degrees: Int)
  | name_north(Reference)
  | add_climb(meters_a_minute: Int)
  | finish
  | resume
  | skip_wait
  | choose(Setting)

fn Flight.apply(edit self, change: Change, now: Moment) {
  spec before = old @run
  claim identical(self, Flight { ..old self, run: @run, choices: @choices })

  // Nothing moves a real run's moments.
  claim @run.plan == Plan { ..before.plan, climb_rate: @run.plan.climb_rate }
  claim @run.released_at == before.released_at
    or (change is :skip_wait and @practice_seed is not none)

  // Only a correction moves its heights, and the rate at its release is never lost.
  claim @run.rate_at_release() == before.rate_at_release()
  claim @run.plan.climb_rate == match change {
    :add_climb(step) if @practice_seed is none and before.ended_at is not none =>
      max(30, min(before.plan.climb_rate + step, 400))
    else => before.plan.climb_rate
  }

  claim @run.sightings == match change {
    :record(number, sighting) => recorded(before, number, sighting, now).sightings
    else => before.sightings
  }

  claim match change {
    :turn_north(degrees) => (@run.north.correction - before.north.correction - degrees) % 360 == 0
      and @run.north.reference == before.north.reference
    :name_north(reference) => @run.north == North { ..before.north, reference }
    else => @run.north == before.north
  }

  claim match change {
    :finish => @run.ended_at == (before.ended_at else now)
    :resume => @run.ended_at is none
    else => @run.ended_at == before.ended_at
  }

  claim @choices == match change {
    :choose(setting) => (old @choices).with_setting(setting)
    else => old @choices
  }

  match change {
    :record(number, sighting) => _ = @run.record(number, sighting, now)
    :turn_north(degrees) => @run = @run.with_north(@run.north.turned_by(degrees))
    :name_north(reference) => @run = @run.with_north(North { ..@run.north, reference })
    :add_climb(step) => if @can_correct_climb() {
      @run = @run.with_climb(@run.plan.climb_plus(step))
    }
    :finish => @run.finish(now)
    :resume => @run.resume()
    :skip_wait => if @is_practice() { @run.hurry(now) }
    :choose(setting) => @choices = @choices.with_setting(setting)
  }
}

// The newest flight comes first.
pub type Logbook {
  pub readonly flights: List<Flight> = [],
  pub open_id: Int? = none,
  next_id: Int = 1,
}
  // An id means one flight, and isn't given out again.
  claim every flight in @flights { flight.id < @next_id }
  // allow(slow-guard): A device keeps a few runs a day at most.
  claim every later in 0..@flights.size {
    every earlier in 0..later { @flights[earlier].id != @flights[later].id }
  }

pub Logbook is Json

pub fn Logbook.new() -> Logbook { Logbook {} }

pub fn Logbook.open_flight(self) -> Flight? {
  claim every flight in @flights { (result == flight) == (flight.id == @open_id) }
  claim if result is some(open) { @flights.has(open) }

  @flights.first_where(flight => flight.id == @open_id)
}

pub fn Logbook.begin(edit self, run: Run, practice_seed: Int?) {
  spec latest_real = (old @flights).first_where(flight => flight.practice_seed is none)
  spec inherited = if practice_seed is none {
    latest_real?.choices else Choices()
  } else {
    Choices()
  }

  spec begun = Flight { id: old @next_id, run, practice_seed, choices: inherited }
  claim @flights == [begun] + old @flights and @open_flight() == begun

  var flight = Flight { id: @next_id, run, practice_seed }
  if not flight.is_practice() and @flights.first_where(it => not it.is_practice()) is some(latest) {
    flight.choices = latest.choices
  }

  @flights.insert(0, flight)
  @open_id = @next_id
  @next_id += 1
}

pub fn Logbook.change_run(edit self, id: Int, change: Change, now: Moment) {
  claim identical(self, Logbook { ..old self, flights: @flights })
  claim @flights.size == old @flights.size
  claim every i, before in old @flights {
    @flights[i] == if before.id == id { applied(before, change, now) } else { before }
  }

  at = @flights.find_where(flight => flight.id == id) else return
  @flights[at].apply(change, now)
}

spec fn applied(before: Flight, change: Change, now: Moment) -> Flight {
  var after = before
  after.apply(change, now)
  after
}

// A press that she takes back leaves no trace, so she has the briefing that she had.
pub proof fn a_step_back_restores_the_flight(flight: Flight, step: Int, now: Moment) {
  require 30 <= flight.run.plan.climb_rate + step <= 400

  claim identical(applied(applied(flight, :add_climb(step), now), :add_climb(-step), now), flight)
}

pub fn Logbook.remove(edit self, id: Int) {
  claim @flights == old @flights.filter(flight => flight.id != id)
  claim @open_id == if old @open_id == id { none } else { old @open_id }
  claim @next_id == old @next_id

  @flights.retain(flight => flight.id != id)
  if @open_id == id { @open_id = none }
}

pub fn Logbook.restore(edit self, flight: Flight) {
  claim is_permutation(@flights, old @flights.filter(other => other.id != flight.id) + [flight])
  claim @next_id >= old @next_id

  @remove(flight.id)
  @next_id = max(@next_id, flight.id + 1)
  @flights.push(flight)
  @flights.sort_by(other => -other.id)
}
