// How far out a wind may be from nothing but careful readings, which grows quickly as the balloon
// gets low and far. That's no reason to doubt a sighting, since reading it again wouldn't help.
import ./angles
import ./run { Run }
import ./spans { Span }

// How far off a careful reading may still be, in tenths of a degree.
const reading_error = 1

// A wind is rough if its figure for misreading is over this many meters a second.
pub const rough_error = 1.5

// The meters that a reading error moves the two ends of a climb, and the time between them.
pub data Misreading { at_bottom: F64, at_top: F64, seconds: F64 }

pub fn misreading_of(run: Run, span: Span) -> Misreading {
  Misreading {
    at_bottom: shift_of(run, span.from),
    at_top: shift_of(run, span.to),
    seconds: F64(run.plan.seconds_at(span.to - span.from)),
  }
}

// The meters that a reading error in its elevation moves a sighting. The release isn't read.
pub fn shift_of(run: Run, number: Int) -> F64 {
  sighting = run.sighting(number) else return 0.0
  sine = angles.to_radians(sighting.elevation).sin()
  run.plan.height_at(number) * angles.to_radians(reading_error) / (sine * sine)
}

// The same, at this share of the way from the bottom to the top.
pub fn Misreading.part_way(self, share: F64) -> F64 { @at_bottom * (1.0 - share) + @at_top * share }

// The meters a second by which the wind may be out.
pub fn Misreading.figure(self) -> F64 { (@at_bottom + @at_top) / @seconds }

pub fn Misreading.is_rough(self) -> Bool { @figure() > rough_error }

// How much of a jump in the wind is excused. It goes by the bottom alone, so that a mistyped
// elevation can't excuse itself.
pub fn Misreading.allowance(self) -> F64 { 2.0 * @at_bottom / @seconds }
