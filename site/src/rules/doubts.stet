// Picks out the sightings that imply an unlikely wind. A doubt never changes or drops a sighting,
// since a sharp change at dawn may be real, and is just what pilots need to hear about.
import ./angles
import ./run { Footing, Run, Sighting }
import ./spans { Span }
import ./winds { Layer, layers_of, position_on_circle, sighting_over, wind_on_circle }

// These are in meters a second.
const fastest_at_surface = 10.0
const fastest_aloft = 25.0
const usual_change = 3.0
const change_per_meter_climbed = 0.01

// How far off a careful reading may still be, in tenths of a degree.
const reading_error = 1

// A jump has what she'd have read if the wind below had held.
pub type Reason = too_fast | jump(expected: Sighting)

// The sighting in doubt is the one at the top of `layer`.
pub data Doubt { layer: Layer, reason: Reason, sighting: Sighting, footing: Footing }

pub fn Doubt.number(self) -> Int { @layer.span.to }

// Whether she has stood by this very wind.
pub fn Doubt.is_checked(self) -> Bool { @sighting.kept_over == @footing }

// What's saved when she stands by it.
pub fn Doubt.kept(self) -> Sighting { Sighting { ..@sighting, kept_over: @footing } }

// Typing the same angles again stands by them. Any others are judged afresh.
pub fn Doubt.retyped(self, typed: Sighting) -> Sighting {
  is_same = typed.bearing == @sighting.bearing and typed.elevation == @sighting.elevation
  if is_same { @kept() } else { typed }
}

pub fn doubts_of(run: Run) -> List<Doubt> {
  layers = layers_of(run)
  var doubts = List<Doubt>()
  for i, layer in layers {
    if reason_to_doubt(run, layer, layers.get(i - 1)) is some(reason) {
      sighting = run.sighting(layer.span.to) else panic("a span ends at a sighting")
      doubts.push(Doubt { layer, reason, sighting, footing: footing_of(run, layer.span) })
    }
  }

  doubts
}

// The doubts that she hasn't answered by keeping the sighting.
pub fn open_doubts_of(run: Run) -> List<Doubt> {
  doubts_of(run).filter(doubt => not doubt.is_checked())
}

fn footing_of(run: Run, span: Span) -> Footing {
  below = run.sighting(span.from) else return :release
  :seen(span.from, below.bearing, below.elevation)
}

fn reason_to_doubt(run: Run, layer: Layer, layer_below: Layer?) -> Reason? {
  if layer_below is some(below) and is_jump(run, below.span, layer.span) {
    return :jump(expected_sighting(run, below.span, layer.span))
  }

  fastest = if layer_below is none { fastest_at_surface } else { fastest_aloft }
  if layer.speed > fastest { :too_fast } else { none }
}

fn is_jump(run: Run, below: Span, span: Span) -> Bool {
  change = wind_on_circle(run, span).minus(wind_on_circle(run, below)).length()
  between_middles = run.plan.height_at(span.to - below.from) / 2.0
  change > usual_change + change_per_meter_climbed * between_middles + blur(run, span)
}

// How much of a change in the wind could come from reading errors alone, which grow quickly as the
// balloon gets low and far. It goes by the span's bottom, so that a mistyped elevation can't excuse
// itself.
fn blur(run: Run, span: Span) -> F64 {
  bottom = run.sighting(span.from) else return 0.0
  sine = angles.to_radians(bottom.elevation).sin()
  meters = run.plan.height_at(span.from) * angles.to_radians(reading_error) / (sine * sine)
  2.0 * meters / F64(run.plan.seconds_at(span.to - span.from))
}

fn expected_sighting(run: Run, below: Span, span: Span) -> Sighting {
  drift = wind_on_circle(run, below).times(F64(run.plan.seconds_at(span.to - span.from)))
  sighting_over(run.plan, span.to, position_on_circle(run, span.from).plus(drift))
}
