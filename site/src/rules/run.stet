// One balloon's flight. A sighting has no time of its own: it's filed under a number, and sighting
// number n belongs to n intervals after the release, whenever it was typed.
import json { Json }
import ./angles { Bearing, Elevation }

// The schedule has an end, so that a run that's left open doesn't call for sightings all day.
pub const longest_schedule = 90

pub type Interval = Int where 10 <= it <= 120   // In seconds.
pub type ClimbRate = Int where 30 <= it <= 400  // In meters a minute.
pub type ScheduleLength = Int where 1 <= it <= longest_schedule
pub type Correction = Int where -180 <= it <= 180  // In whole degrees, clockwise.

// What's settled before the release, of which only the climb rate can be corrected later.
// `circle_at_north` is what the theodolite read when it was pointed north.
pub data Plan is Json {
  interval: Interval,
  climb_rate: ClimbRate,
  circle_at_north: Bearing = 0,
  length: ScheduleLength = longest_schedule,
}

pub fn Plan.seconds_at(self, number: Int) -> Int { number * @interval }

// In meters above the theodolite.
pub fn Plan.height_at(self, number: Int) -> F64 { F64(@seconds_at(number) * @climb_rate) / 60.0 }

// A step past either end of the range stops there.
pub fn Plan.climb_plus(self, step: Int) -> ClimbRate { (@climb_rate + step).clamp(30, 400) }

pub type Reference = magnetic | geographic
pub Reference is Json

// Which north the directions are counted from, and how far they've been turned since the release.
pub data North is Json { reference: Reference = :magnetic, correction: Correction = 0 }

pub fn North.turned_by(self, degrees: Int) -> North {
  claim (result.correction - @correction - degrees) % 360 == 0
  claim -180 < result.correction <= 180 and result.reference == @reference

  North { ..self, correction: (@correction + degrees + 179).floor_mod(360) - 179 }
}

// What a sighting's wind is measured from, which is the last time that the balloon was seen.
pub type Footing = release | seen(number: Int, bearing: Bearing, elevation: Elevation)
pub Footing is Json

// The angles as they were read. If she was asked about them and kept them, `kept_over` is the
// footing that they had then, and `kept_at` is the climb rate, if that was a corrected one. On any
// other footing, or at any other rate, they give a wind that she hasn't checked.
pub data Sighting {
  bearing: Bearing,
  elevation: Elevation,
  kept_over: Footing? = none,
  kept_at: ClimbRate? = none,
}

// Earlier versions saved that a sighting was kept, but not for which wind, so she's asked again.
pub Sighting is Json { removed = ["is_confirmed"] }

// `sightings` begins with number 1, and has none for each that was missed. While the plan has a
// corrected climb rate, `corrected_from` is the one that it had at the release.
pub type Run {
  pub readonly plan: Plan,
  pub readonly released_at: Moment,
  pub readonly ended_at: Moment? = none,
  pub readonly sightings: List<Sighting?> = [],
  pub readonly north: North,
  pub readonly corrected_from: ClimbRate? = none,
}
  claim @sightings.size <= @plan.length
  claim @corrected_from != @plan.climb_rate

pub Run is Json

pub fn Run.new(plan: Plan, released_at: Moment, north: North = North {}) -> Run {
  Run { plan, released_at, north }
}

pub fn Run.sighting(self, number: Int) -> Sighting? {
  if 1 <= number <= @sightings.size { @sightings[number - 1] } else { none }
}

// The other claims read a run through `sighting`, so they couldn't tell if it hid or shifted one.
pub proof fn a_number_finds_its_own_sighting(run: Run, number: Int) {
  claim every i, saved in run.sightings { run.sighting(i + 1) == saved }
  claim 1 <= number <= run.sightings.size or run.sighting(number) is none
}

// The first sighting after those that have been typed or missed.
pub fn Run.next_number(self) -> Int { @sightings.size + 1 }

pub fn Run.moment_of(self, number: Int) -> Moment {
  @released_at + Duration.from_seconds(@plan.seconds_at(number))
}

// How many sightings have been called for. Those already in the run count even if the device's
// clock has since been put back.
pub fn Run.called(self, now: Moment) -> Int {
  claim @sightings.size <= result <= @plan.length

  // A sighting is called as soon as its moment has come, unless the run was finished before then.
  claim result == @plan.length
    or @released_at.micros() + (result + 1) * @plan.interval * 1_000_000
      > min(now, @ended_at else now).micros()

  // None is called before its moment, or for a moment after the finish.
  claim result == @sightings.size
    or @released_at.micros() + result * @plan.interval * 1_000_000
      <= min(now, @ended_at else now).micros()

  flown = min(now, @ended_at else now) - @released_at
  (flown.micros() / (@plan.interval * 1_000_000)).clamp(@sightings.size, @plan.length)
}

// Whether there's another sighting to count down to.
pub fn Run.is_counting(self, now: Moment) -> Bool {
  @ended_at is none and @called(now) < @plan.length
}

// Files a sighting under its number, or with none marks it as missed. Any that it skips over are
// left as gaps. Returns false if that sighting hasn't been called for.
pub fn Run.record(edit self, number: Int, sighting: Sighting?, now: Moment) -> Bool {
  claim result == (1 <= number <= old @called(now))
  claim if result { @sighting(number) == sighting } else { identical(self, old self) }
  claim if result { @sightings.size == max(number, old @sightings.size) }
  claim every other: Int {
    other == number or @sighting(other) == (old self).sighting(other)
  }

  claim identical(self, Run { ..old self, sightings: @sightings })

  // No new sighting is ever filed under a moment that's still to come.
  claim if @sightings.size > old @sightings.size { @moment_of(@sightings.size) <= now }

  if not (1 <= number <= @called(now)) { return false }
  if number > @sightings.size { @sightings.grow_by(number - @sightings.size, none) }
  @sightings[number - 1] = sighting
  true
}

// A sighting that's taken on time is also taken at any later time, and gives the very same run.
pub proof fn lateness_changes_nothing(
  run: Run,
  number: Int,
  sighting: Sighting?,
  on_time: Moment,
  late: Moment,
) {
  require on_time <= late and 1 <= number <= run.called(on_time)
  claim identical(recorded(run, number, sighting, late), recorded(run, number, sighting, on_time))
}

pub spec fn recorded(run: Run, number: Int, sighting: Sighting?, now: Moment) -> Run {
  var after = run
  _ = after.record(number, sighting, now)
  after
}

// Stops the countdown. Sightings that were called for can still be typed.
pub fn Run.finish(edit self, now: Moment) {
  claim @ended_at == (old @ended_at else now)
  claim @called(now) == old @called(now)

  // However long she waits after this, there's no countdown and no further call.
  claim every later: Moment { not @is_counting(later) }
  claim every later: Moment {
    if later >= (old @ended_at else now) { @called(later) == old @called(@ended_at else now) }
  }

  claim identical(self, Run { ..old self, ended_at: @ended_at })

  if @ended_at is none { @ended_at = now }
}

// The balloon has gone on climbing meanwhile, so the schedule still counts from the release.
pub fn Run.resume(edit self) {
  claim identical(self, Run { ..old self, ended_at: none })

  @ended_at = none
}

pub fn Run.with_north(take self, north: North) -> Run {
  claim identical(result, Run { ..self, north })

  Run { ..self, north }
}

pub fn Run.rate_at_release(self) -> ClimbRate { @corrected_from else @plan.climb_rate }

pub fn Run.corrected_rate(self) -> ClimbRate? {
  if @corrected_from is none { none } else { @plan.climb_rate }
}

pub fn Run.with_climb(take self, climb_rate: ClimbRate) -> Run {
  claim result.plan == Plan { ..@plan, climb_rate }
  claim result.rate_at_release() == @rate_at_release()
  claim identical(result, Run { ..self, plan: result.plan, corrected_from: result.corrected_from })

  corrected_from = if climb_rate == @rate_at_release() { none } else { some(@rate_at_release()) }
  Run { ..self, plan: Plan { ..@plan, climb_rate }, corrected_from }
}

// Everything that the page shows of a run comes from the run, so it's all as it was too.
pub proof fn going_back_undoes_a_correction(run: Run, one: ClimbRate, another: ClimbRate) {
  claim identical(run.with_climb(run.plan.climb_rate), run)

  // Only the last of several corrections counts.
  claim identical(run.with_climb(one).with_climb(another), run.with_climb(another))
}

// Moves the release back, so that the next sighting is called now. Only a made-up balloon can be
// hurried like this.
pub fn Run.hurry(edit self, now: Moment) {
  claim identical(self, Run { ..old self, released_at: @released_at })
  claim if old @is_counting(now) and now >= Moment.epoch() { @called(now) == old @called(now) + 1 }

  @released_at = now - Duration.from_seconds(@plan.seconds_at(@called(now) + 1))
}
