// The arithmetic of a single theodolite. The assumed climb gives the balloon's height, its
// elevation then gives its distance, and the wind is how far it drifts between two sightings.
//
// All of that is done on the theodolite's own circle. North comes in only as a last, exact turn of
// each direction, which is why correcting it can't change anything else.
//
// In the same way it's done at the climb rate of the release. A corrected climb comes in only as a
// last factor on each length, so not even rounding lets it turn a wind.
import ./angles { Bearing, turned }
import ./run { ClimbRate, North, Plan, Run, Sighting }
import ./spans { Span, spans_of }
import ./vector { Vector }

// Below this many meters a second, which is about half a knot, a wind has no useful direction.
const calm_speed = 0.26

// `speed` is in meters a second.
pub data Wind { speed: F64, toward: Bearing }

pub fn Wind.blows_from(self) -> Bearing { angles.opposite(@toward) }

// The size of the difference between two winds, in which a turn counts as well as a gain in speed.
// It goes by the angle between them, so that north can't change even its rounding.
pub fn Wind.shear_to(self, other: Wind) -> F64 {
  relative = Vector.toward(turned(other.toward, -@toward), other.speed)
  relative.minus(Vector { north: @speed }).length()
}

pub fn Wind.is_calm(self) -> Bool { @speed < calm_speed }

// The air that the balloon climbed through in one span. Heights are in meters, and `speed` is in
// meters a second. `bearing` and `distance` are those of the ground below the balloon at the top.
// slabs.stet says when to use a `Slab` in its place.
pub data Layer {
  key span: Span,
  bottom: F64,
  top: F64,
  speed: F64,
  toward: Bearing,
  bearing: Bearing,
  distance: F64,
}

pub fn Layer.wind(self) -> Wind { Wind { speed: @speed, toward: @toward } }

pub fn Layer.position(self) -> Vector { Vector.toward(@bearing, @distance) }

fn climb_factor(run: Run) -> F64 {
  at_release = run.corrected_from else return 1.0
  F64(run.plan.climb_rate) / F64(at_release)
}

// Where the balloon was over the ground. The span's bottom may be the release, at the theodolite.
pub fn position_on_circle(run: Run, number: Int) -> Vector {
  uncorrected_position(run, number).times(climb_factor(run))
}

fn uncorrected_position(run: Run, number: Int) -> Vector {
  if number == 0 { return Vector {} }
  sighting = run.sighting(number) else panic("a span ends at a sighting")
  height = Plan { ..run.plan, climb_rate: run.rate_at_release() }.height_at(number)
  Vector.toward(sighting.bearing, height / angles.to_radians(sighting.elevation).tan())
}

// What the theodolite would read if the balloon were over this position.
pub fn sighting_over(plan: Plan, number: Int, position: Vector) -> Sighting {
  elevation = angles.from_radians(plan.height_at(number).atan2(position.length()))
  Sighting { bearing: position.bearing(), elevation: elevation.clamp(1, 900) }
}

// The drift is divided by the span's whole time, so across a gap this is the average wind.
pub fn wind_on_circle(run: Run, span: Span) -> Vector {
  uncorrected_wind(run, span).times(climb_factor(run))
}

fn uncorrected_wind(run: Run, span: Span) -> Vector {
  drift = uncorrected_position(run, span.to).minus(uncorrected_position(run, span.from))
  drift.times(1.0 / F64(run.plan.seconds_at(span.to - span.from)))
}

// That wind as a speed and a direction, which is how its layer gives it.
pub fn layer_wind_on_circle(run: Run, span: Span) -> Wind {
  uncorrected = uncorrected_wind(run, span)
  Wind { speed: uncorrected.length() * climb_factor(run), toward: uncorrected.bearing() }
}

pub fn from_north(run: Run, on_circle: Bearing) -> Bearing {
  turned(on_circle, run.north.correction * 10 - run.plan.circle_at_north)
}

// A direction counts clockwise from where she sighted north, and then by the correction.
pub proof fn directions_count_from_north(run: Run, clockwise: Bearing) {
  spec on_circle = (run.plan.circle_at_north + clockwise) % 3600

  claim from_north(run, on_circle) == (clockwise + run.north.correction * 10).floor_mod(3600)
}

fn layer_of(run: Run, span: Span) -> Layer {
  claim result.span == span
  claim identical(result.bottom, scheduled_height(run.plan, span.from))
  claim identical(result.top, scheduled_height(run.plan, span.to))
  claim if 0 <= span.from < span.to <= run.plan.length { result.bottom < result.top }

  (wind, position) = (layer_wind_on_circle(run, span), uncorrected_position(run, span.to))
  Layer {
    span,
    bottom: run.plan.height_at(span.from),
    top: run.plan.height_at(span.to),
    speed: wind.speed,
    toward: from_north(run, wind.toward),
    bearing: from_north(run, position.bearing()),
    distance: position.length() * climb_factor(run),
  }
}

// From the ground up.
pub fn layers_of(run: Run) -> List<Layer> {
  claim result.map(layer => layer.span) == spans_of(run)
  claim every layer in result {
    identical(layer.bottom, scheduled_height(run.plan, layer.span.from))
      and identical(layer.top, scheduled_height(run.plan, layer.span.to))
  }

  // No air is left out or counted twice, and no layer is flat or upside down.
  claim if result.first() is some(lowest) { lowest.bottom == 0.0 }
  claim every i in 1..result.size { identical(result[i].bottom, result[i - 1].top) }
  claim every layer in result { layer.bottom < layer.top }

  layers = spans_of(run).map(span => layer_of(run, span))

  // Stating these about the spans first keeps the proof quick.
  prove every i, layer in layers { layer.span == spans_of(run)[i] }
  prove every i in 1..layers.size { layers[i].span.from == layers[i - 1].span.to }
  prove every layer in layers { 0 <= layer.span.from < layer.span.to <= run.plan.length }
  layers
}

// The meters that the balloon is assumed to climb in this many intervals.
pub spec fn scheduled_height(plan: Plan, number: Int) -> F64 {
  F64(number * plan.interval * plan.climb_rate) / 60.0
}

// Correcting north turns every direction by the same angle, and changes nothing else in a layer.
pub proof fn correcting_north_only_turns(run: Run, north: North) {
  spec turn = (north.correction - run.north.correction) * 10

  claim if layers_of(run) returns before and layers_of(run.with_north(north)) returns after {
    after.size == before.size and every i, layer in before { is_turned(layer, after[i], turn) }
  }

  if layers_of(run) returns before and layers_of(run.with_north(north)) returns after {
    prove after.size == before.size
    prove every i, layer in before { is_turned(layer, after[i], turn) } by {
      prove after[i].span == layer.span
      one_layer_only_turns(run, north, layer.span)
    }
  }
}

proof fn one_layer_only_turns(run: Run, north: North, span: Span) {
  claim if layer_of(run, span) returns before
      and layer_of(run.with_north(north), span) returns after {
    is_turned(before, after, (north.correction - run.north.correction) * 10)
  }

  prove every on_circle: Bearing {
    from_north(run.with_north(north), on_circle)
      == (from_north(run, on_circle) + (north.correction - run.north.correction) * 10).floor_mod(
        3600
      )
  }
}

spec fn is_turned(before: Layer, after: Layer, turn: Int) -> Bool {
  after.toward == (before.toward + turn).floor_mod(3600)
    and after.bearing == (before.bearing + turn).floor_mod(3600)
    and identical(after, Layer { ..before, toward: after.toward, bearing: after.bearing })
}

// That still holds of the whole degrees that are shown, both for "toward" and for "from".
pub proof fn rounded_directions_turn_equally(bearing: Bearing, degrees: Int) {
  require -360 <= degrees <= 360

  spec after = turned(bearing, degrees * 10)

  claim angles.whole_degrees(after) == (angles.whole_degrees(bearing) + degrees).floor_mod(360)
  claim angles.opposite(after) == turned(angles.opposite(bearing), degrees * 10)
}

// At any corrected rate, each layer is the one that the release's rate gives, with its speed and
// its distance multiplied by the ratio of the two rates. It spans the same sightings, and isn't
// turned.
pub proof fn correcting_the_climb_only_scales(run: Run, rate: ClimbRate) {
  spec factor = F64(rate) / F64(run.plan.climb_rate)

  require run.corrected_from is none and rate != run.plan.climb_rate

  claim if layers_of(run) returns before and layers_of(run.with_climb(rate)) returns after {
    after.size == before.size and every i, layer in before { is_scaled(layer, after[i], factor) }
  }

  if layers_of(run) returns before and layers_of(run.with_climb(rate)) returns after {
    prove after.size == before.size
    prove every i, layer in before { is_scaled(layer, after[i], factor) } by {
      prove after[i].span == layer.span
      one_layer_only_scales(run, rate, layer.span)
    }
  }
}

proof fn one_layer_only_scales(run: Run, rate: ClimbRate, span: Span) {
  require run.corrected_from is none and rate != run.plan.climb_rate

  claim if layer_of(run, span) returns before
      and layer_of(run.with_climb(rate), span) returns after {
    is_scaled(before, after, F64(rate) / F64(run.plan.climb_rate))
  }

  // Both runs start from the same positions, and differ only in the factor.
  corrected = run.with_climb(rate)
  prove identical(climb_factor(run), 1.0)
  prove identical(climb_factor(corrected), F64(rate) / F64(run.plan.climb_rate))
  prove every number: Int {
    if uncorrected_position(run, number) returns before
        and uncorrected_position(corrected, number) returns after {
      identical(after, before)
    }
  }

  if layer_of(run, span) returns before and layer_of(corrected, span) returns after {
    prove after.toward == before.toward
    a_factor_of_one_changes_nothing(uncorrected_wind(run, span).length())
    a_factor_of_one_changes_nothing(uncorrected_position(run, span.to).length())
    prove identical(before.speed, uncorrected_wind(run, span).length())
    prove identical(after.distance, before.distance * climb_factor(corrected))
  }
}

proof fn a_factor_of_one_changes_nothing(length: F64) { claim identical(length * 1.0, length) }

spec fn is_scaled(before: Layer, after: Layer, factor: F64) -> Bool {
  (after.span, after.toward, after.bearing) == (before.span, before.toward, before.bearing)
    and identical(after.speed, before.speed * factor)
    and identical(after.distance, before.distance * factor)
}
