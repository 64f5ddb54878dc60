// Where each row would carry a balloon that stayed in it, which shows pilots what they can reach.
import ../rules/bands { Band, bands_of }
import ../rules/choices { Choices }
import ../rules/heights { in_meters }
import ../rules/map_frame { Frame, Spot, round_step }
import ../rules/run { Run }
import ../rules/spoke_labels { Spoke, labels_for }
import ../rules/vector { Vector }
import ../rules/winds { layers_of }
import ../rules/wording { Units }
import ../state/preferences
import ./chart { Chart, hue_of_band }
import ./map_parts { Leg, MapKey, RingMap, SpokeLabel }

const flight_seconds = 30.0 * 60.0
const least_extent = 5000.0  // In meters.

// An averaged spoke has first call on the room for a label.
fn spoke_of(band: Band, end: Spot, units: Units) -> Spoke {
  middle = units.length_figure(in_meters(band.air.bottom + band.air.top) / 2.0)
  text = if band.is_averaged() { "{middle} avg" } else { middle }
  Spoke { end, text, is_favored: band.is_averaged() }
}

pub view DriftFan(run: Run, choices: Choices) {
  live units = preferences.units
  live layers = layers_of(run)
  live bands = bands_of(run, choices, @units)
  live ends = @bands.map(band => Vector.toward(band.wind.toward, band.wind.speed * flight_seconds))
  live frame = Frame.around(@ends, least_extent)
  live launch = @frame.spot(Vector {})
  live spots = @ends.map(end => @frame.spot(end))
  live labels =
    labels_for(@launch, List.filled_by(@bands.size, i => spoke_of(@bands[i], @spots[i], @units)))
  live ring_step = round_step(max(@frame.extent / 5.0 / @units.range.meters, 1.0))
  live zero = if choices.field_elevation is none { "" } else { " above sea level" }

  <Chart
    title="Half an hour at each height"
    note="Heights in {@units.height.symbol}{@zero} · rings every {@ring_step} {@units.range.symbol}"
  >
    <RingMap
      class="fan"
      label="Where each layer leads"
      center={@launch}
      ring_step={@frame.scaled(@ring_step * @units.range.meters)}
    >
      for i, band in @bands key i {
        <Leg
          from={@launch}
          to={@spots[i]}
          hue={hue_of_band(band, choices, @layers)}
          is_averaged={band.is_averaged()}
        />
      }
      for label in @labels { <SpokeLabel label={label}/> }
    </RingMap>
    <MapKey bands={@bands}/>
  </Chart>
}
