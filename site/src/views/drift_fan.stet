// Where each row would carry a balloon that stayed in it, which shows pilots what they can reach.
import ../rules/choices { Choices }
import ../rules/heights { in_meters }
import ../rules/map_frame { Frame, Spot, round_step }
import ../rules/rows { Row, rows_of }
import ../rules/run { Run }
import ../rules/spoke_labels { Spoke, labels_for }
import ../rules/vector { Vector }
import ../rules/winds { layers_of }
import ../rules/wording { Units }
import ../state/preferences
import ./chart { Chart, hue_of_row }
import ./map_parts { Leg, MapKey, RingMap, SpokeLabel }

const flight_seconds = 30.0 * 60.0
const least_extent = 5000.0  // In meters.

// An averaged spoke has first call on the room for a label.
fn spoke_of(row: Row, end: Spot, units: Units) -> Spoke {
  middle = units.length_figure(in_meters(row.air.bottom + row.air.top) / 2.0)
  text = if row.is_averaged() { "{middle} avg" } else { middle }
  Spoke { end, text, is_favored: row.is_averaged() }
}

pub view DriftFan(run: Run, choices: Choices) {
  live units = preferences.units
  live layers = layers_of(run)
  live rows = rows_of(run, choices, @units)
  live ends = @rows.map(row => Vector.toward(row.wind.toward, row.wind.speed * flight_seconds))
  live frame = Frame.around(@ends, least_extent)
  live launch = @frame.spot(Vector {})
  live spots = @ends.map(end => @frame.spot(end))
  live labels =
    labels_for(@launch, List.filled_by(@rows.size, i => spoke_of(@rows[i], @spots[i], @units)))
  live ring_step = round_step(max(@frame.extent / 5.0 / @units.range.meters, 1.0))
  live zero = if choices.field_elevation is none { "" } else { " above sea level" }

  <Chart
    title="Half an hour at each height"
    note="Heights in {@units.height.symbol}{@zero} · rings every {@ring_step} {@units.range.symbol}"
  >
    <RingMap
      class="fan"
      label="Where each layer leads"
      center={@launch}
      ring_step={@frame.scaled(@ring_step * @units.range.meters)}
    >
      for i, row in @rows key i {
        <Leg
          from={@launch}
          to={@spots[i]}
          hue={hue_of_row(row, choices, @layers)}
          is_averaged={row.is_averaged()}
        />
      }
      for label in @labels { <SpokeLabel label={label}/> }
    </RingMap>
    <MapKey rows={@rows}/>
  </Chart>
}
