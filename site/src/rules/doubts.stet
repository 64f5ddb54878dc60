// Picks out the sightings that imply an unlikely wind. A doubt never changes or drops a sighting,
// since a sharp change at dawn may be real, and is just what pilots need to hear about.
import ./misreading { misreading_of, shift_of }
import ./run { ClimbRate, Footing, North, Plan, Run, Sighting, recorded }
import ./spans { Span, bridges_only_gaps, spans_of }
import ./winds { Layer, layers_of, position_on_circle, sighting_over, wind_on_circle }

// These are in meters a second.
const fastest_at_surface = 10.0
const fastest_aloft = 25.0
const usual_change = 3.0
const change_per_meter_climbed = 0.01

// A jump has what she'd have read if the wind below had held.
pub type Reason = too_fast | jump(expected: Sighting)

// The sighting in doubt is the one at the top of `layer`.
pub data Doubt {
  layer: Layer,
  reason: Reason,
  sighting: Sighting,
  footing: Footing,
  corrected_rate: ClimbRate?,
}

pub fn Doubt.number(self) -> Int { @layer.span.to }

// Whether she has stood by this very wind.
pub fn Doubt.is_checked(self) -> Bool {
  @sighting.kept_over == @footing and @sighting.kept_at == @corrected_rate
}

// What's saved when she stands by it.
pub fn Doubt.kept(self) -> Sighting {
  claim have_same_angles(result, @sighting)
  claim Doubt { ..self, sighting: result }.is_checked()

  Sighting { ..@sighting, kept_over: @footing, kept_at: @corrected_rate }
}

// Typing the same angles again stands by them. Any others are judged afresh.
pub fn retyped(kept: Sighting, typed: Sighting) -> Sighting {
  claim have_same_angles(result, typed)
  claim every doubt: Doubt {
    if kept == doubt.kept() and typed.kept_over is none {
      Doubt { ..doubt, sighting: result }.is_checked() == have_same_angles(typed, doubt.sighting)
    }
  }

  is_same = typed.bearing == kept.bearing and typed.elevation == kept.elevation
  if is_same { kept } else { typed }
}

spec fn have_same_angles(one: Sighting, other: Sighting) -> Bool {
  (one.bearing, one.elevation) == (other.bearing, other.elevation)
}

// From the ground up.
pub fn doubts_of(run: Run) -> List<Doubt> {
  // Every unlikely wind is doubted, and no other is.
  claim misses_none(run, layers_of(run), layers_of(run).size, result)
  claim every doubt in result { is_deserved(run, layers_of(run), doubt) }
  claim every doubt in result { is_about(run, doubt) }
  claim is_ascending(result)

  layers = layers_of(run)
  var doubts = List<Doubt>()
  for i, layer in layers {
    invariant misses_none(run, layers, i, doubts)
    invariant every doubt in doubts { is_deserved(run, layers, doubt) }
    invariant every doubt in doubts { is_about(run, doubt) }
    invariant every doubt in doubts { i > 0 and doubt.number() <= layers[i - 1].span.to }

    if reason_to_doubt(run, layer, layers.get(i - 1)) is some(reason) {
      sighting = run.sighting(layer.span.to) else panic("a span ends at a sighting")
      footing = footing_of(run, layer.span)
      doubts.push(Doubt { layer, reason, sighting, footing, corrected_rate: run.corrected_rate() })
    }
  }

  doubts
}

// The rule as README.md gives it, with its own numbers.
spec fn is_unlikely(run: Run, layer: Layer, layer_below: Layer?) -> Bool {
  opaque

  below = layer_below else return layer.speed > 10.0
  change = wind_on_circle(run, layer.span).minus(wind_on_circle(run, below.span)).length()
  between_middles = run.plan.height_at(layer.span.to - below.span.from) / 2.0
  allowance = misreading_of(run, layer.span).allowance()
  layer.speed > 25.0 or change > 3.0 + 0.01 * between_middles + allowance
}

// Each unlikely one among the lowest `count` layers has its doubt.
spec fn misses_none(run: Run, layers: [Layer], count: Int, doubts: [Doubt]) -> Bool {
  every i, layer in layers {
    if i < count and is_unlikely(run, layer, layers.get(i - 1)) {
      any doubt in doubts { doubt.number() == layer.span.to }
    }
  }
}

spec fn is_deserved(run: Run, layers: [Layer], doubt: Doubt) -> Bool {
  any i, layer in layers {
    identical(doubt.layer, layer) and is_unlikely(run, layer, layers.get(i - 1))
  }
}

// A doubt holds the angles that the run has at the top and the bottom of its layer, and its rate.
spec fn is_about(run: Run, doubt: Doubt) -> Bool {
  span = doubt.layer.span
  0 <= span.from
    and bridges_only_gaps(run, span)
    and run.sighting(span.to) == doubt.sighting
    and doubt.corrected_rate == run.corrected_rate()
    and match doubt.footing {
      :release => span.from == 0
      :seen(number, bearing, elevation) => number == span.from
        and run.sighting(number) is some(below)
        and below.bearing == bearing
        and below.elevation == elevation
    }
}

spec fn is_ascending(doubts: [Doubt]) -> Bool {
  every later in 0..doubts.size {
    every earlier in 0..later { doubts[earlier].number() < doubts[later].number() }
  }
}

// Whatever is typed, struck out, corrected or undone after she keeps a sighting, it counts as
// checked only while it gives the wind that she was asked about.
pub proof fn only_the_kept_wind_is_checked(earlier: Run, asked: Doubt, later: Run, shown: Doubt) {
  require is_about(earlier, asked) and is_about(later, shown)
  require later.plan == Plan { ..earlier.plan, climb_rate: later.plan.climb_rate }
  require later.rate_at_release() == earlier.rate_at_release()
  require shown.number() == asked.number() and shown.sighting == asked.kept()

  claim if shown.is_checked() {
    shown.layer.span == asked.layer.span
      and identical(
        wind_on_circle(later, shown.layer.span),
        wind_on_circle(earlier, asked.layer.span),
      )
  }
}

// Keeping a sighting changes no layer's wind, and leaves a rough one rough.
pub proof fn keeping_changes_no_wind(run: Run, doubt: Doubt, now: Moment, span: Span) {
  spec answered = recorded(run, doubt.number(), doubt.kept(), now)

  require is_about(run, doubt) and spans_of(run).has(span)

  claim bridges_only_gaps(answered, span)
  claim identical(wind_on_circle(answered, span), wind_on_circle(run, span))
  claim misreading_of(answered, span).is_rough() == misreading_of(run, span).is_rough()

  prove identical(answered.plan, run.plan)
  prove identical(shift_of(answered, span.from), shift_of(run, span.from))
  prove identical(shift_of(answered, span.to), shift_of(run, span.to))
}

// Correcting north clears no doubt, and reopens none. Since it can be turned back, it raises none.
pub proof fn correcting_north_keeps_each_doubt(run: Run, north: North) {
  spec corrected = run.with_north(north)

  require layers_of(run) returns _ and layers_of(corrected) returns _
  require doubts_of(run) returns _ and doubts_of(corrected) returns _

  claim every doubt in doubts_of(run) {
    any other in doubts_of(corrected) {
      other.layer.span == doubt.layer.span and other.is_checked() == doubt.is_checked()
    }
  }

  (before, after) = (layers_of(run), layers_of(corrected))
  winds.correcting_north_only_turns(run, north)

  // A wind is judged on the theodolite's own circle, which north doesn't move.
  prove every i, layer in before {
    is_unlikely(run, layer, before.get(i - 1)) == is_unlikely(corrected, after[i], after.get(i - 1))
  }

  prove every doubt in doubts_of(run) {
    any other in doubts_of(corrected) { other.number() == doubt.number() }
  }

  prove every doubt in doubts_of(run) {
    every other in doubts_of(corrected) {
      if other.number() == doubt.number() { other.is_checked() == doubt.is_checked() }
    }
  }
}

// The doubts that she hasn't answered by keeping the sighting.
pub fn open_doubts_of(run: Run) -> List<Doubt> {
  claim identical(result, doubts_of(run).filter(doubt => {
    doubt.sighting.kept_over != doubt.footing or doubt.sighting.kept_at != doubt.corrected_rate
  }))

  claim is_ascending(result)

  doubts_of(run).filter(doubt => not doubt.is_checked())
}

// The first layer has no wind below it to jump from, so a slip in its sighting shows as a jump in
// the second. This is that sighting's number, for such a doubt.
pub fn Doubt.other_suspect(self, run: Run) -> Int? {
  first = try spans_of(run).first()
  if @reason is :jump(_) and @layer.span.from == first.to { first.to } else { none }
}

// One bad sighting can put the next two in doubt as well, so the one that she's just saved is asked
// about first.
pub fn next_question(open: [Doubt], just_saved: Int) -> Doubt? {
  claim (result is none) == open.is_empty()
  claim if result is some(asked) {
    any doubt in open { identical(doubt, asked) }
  }

  claim if is_ascending(open) and open.any(doubt => doubt.number() == just_saved) {
    result?.number() == just_saved
  }

  open.first_where(doubt => doubt.number() >= just_saved) else open.first()
}

fn footing_of(run: Run, span: Span) -> Footing {
  below = run.sighting(span.from) else return :release
  :seen(span.from, below.bearing, below.elevation)
}

fn reason_to_doubt(run: Run, layer: Layer, layer_below: Layer?) -> Reason? {
  claim (result is not none) == is_unlikely(run, layer, layer_below)

  if layer_below is some(below) and is_jump(run, below.span, layer.span) {
    return :jump(expected_sighting(run, below.span, layer.span))
  }

  fastest = if layer_below is none { fastest_at_surface } else { fastest_aloft }
  if layer.speed > fastest { :too_fast } else { none }
}

fn is_jump(run: Run, below: Span, span: Span) -> Bool {
  change = wind_on_circle(run, span).minus(wind_on_circle(run, below)).length()
  between_middles = run.plan.height_at(span.to - below.from) / 2.0
  allowance = misreading_of(run, span).allowance()
  change > usual_change + change_per_meter_climbed * between_middles + allowance
}

fn expected_sighting(run: Run, below: Span, span: Span) -> Sighting {
  drift = wind_on_circle(run, below).times(F64(run.plan.seconds_at(span.to - span.from)))
  sighting_over(run.plan, span.to, position_on_circle(run, span.from).plus(drift))
}
