// Where each layer would carry a balloon that stayed in it, which shows pilots what they can reach.
import ../rules/map_frame { Frame, round_step, with_room }
import ../rules/run { Run }
import ../rules/vector { Vector }
import ../rules/winds { layers_of }
import ../state/preferences
import ./chart { Chart, hue_of }
import ./map_parts { Leg, LegLabel, MapKey, RingMap }

const flight_seconds = 30.0 * 60.0
const least_extent = 5000.0  // In meters.
const label_room = 44.0

pub view DriftFan(run: Run) {
  live layers = layers_of(run)
  live ends = @layers.map(layer => Vector.toward(layer.toward, layer.speed * flight_seconds))
  live frame = Frame.around(@ends, least_extent)
  live launch = @frame.spot(Vector {})
  live spots = @ends.map(end => @frame.spot(end))
  live averaged = List.filled_by(@layers.size, i => i).filter(i => @layers[i].span.is_averaged())
  live labeled = with_room(@spots, label_room, favored: @averaged)
  live units = preferences.units
  live ring_step = round_step(max(@frame.extent / 5.0 / @units.range.meters, 1.0))

  <Chart
    title="Half an hour at each height"
    note="Heights in {@units.height.symbol} · rings every {@ring_step} {@units.range.symbol}"
  >
    <RingMap
      class="fan"
      label="Where each layer leads"
      center={@launch}
      ring_step={@frame.scaled(@ring_step * @units.range.meters)}
    >
      for i, layer in @layers {
        <Leg
          from={@launch}
          to={@spots[i]}
          hue={hue_of(layer, @layers)}
          is_averaged={layer.span.is_averaged()}
        />
      }
      for i, layer in @layers {
        if not @labeled.has(i) { continue }
        middle = @units.length_figure((layer.bottom + layer.top) / 2.0)
        text = if layer.span.is_averaged() { "{middle} avg" } else { middle }
        <LegLabel from={@launch} to={@spots[i]} placing={:past_end} text={text}/>
      }
    </RingMap>
    <MapKey run={run}/>
  </Chart>
}
