// The balloon's path as seen from above.
import extra/zoomable { Zoomable }
import ../rules/heights { Height }
import ../rules/map_frame { Frame, round_step, with_room }
import ../rules/rows { layer_rows }
import ../rules/run { Plan, Run }
import ../rules/vector { Vector }
import ../rules/winds { Layer, layers_of }
import ../rules/wording { clock }
import ../state/preferences
import ./chart { Chart, hue_of }
import ./map_parts { BalloonMark, Leg, LegLabel, MapKey, RingMap }

const least_extent = 120.0  // In meters.
const label_room = 38.0

// Its key counts heights with the launch point at `field`.
pub view GroundTrack(run: Run, field: Height = 0, can_zoom: Bool = false) {
  live layers = layers_of(run)
  live frame = Frame.around(@layers.map(layer => layer.position()), least_extent)
  live unit = preferences.units.height.meters
  live ring_step = round_step(@frame.extent / 5.0 / @unit) * @unit

  <Chart
    title="Ground track"
    note="North is up · rings every {preferences.units.length(@ring_step)}"
  >
    if can_zoom {
      <Zoomable label="Ground track">
        <Track plan={run.plan} layers={@layers} frame={@frame} ring_step={@ring_step}/>
      </Zoomable>
    } else {
      <Track plan={run.plan} layers={@layers} frame={@frame} ring_step={@ring_step}/>
    }
    <MapKey rows={layer_rows(run, field, none)}/>
  </Chart>
}

view Track(plan: Plan, layers: List<Layer>, frame: Frame, ring_step: F64) {
  live launch = frame.spot(Vector {})
  live spots = layers.map(layer => frame.spot(layer.position()))
  live labeled = with_room(@spots, label_room)

  <RingMap
    class="track"
    label="The balloon's ground track"
    center={@launch}
    ring_step={frame.scaled(ring_step)}
  >
    for i, layer in layers {
      (from, to) = (@spots.get(i - 1) else @launch, @spots[i])
      <Leg from={from} to={to} hue={hue_of(layer, layers)} is_averaged={layer.span.is_averaged()}/>
      if layer.span.is_averaged() {
        <LegLabel from={from} to={to} placing={:right_of_middle} text="gap, averaged"/>
      }
      if @labeled.has(i) {
        time = clock(plan.seconds_at(layer.span.to))
        <LegLabel from={from} to={to} placing={:left_of_end} text={time}/>
      }
    }
    if @spots.last() is some(latest) { <BalloonMark at={latest}/> }
  </RingMap>
}
