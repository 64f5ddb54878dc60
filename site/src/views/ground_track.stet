// The balloon's path as seen from above.
import ../rules/map_frame { Frame, Spot, round_step, side, with_room }
import ../rules/run { Run }
import ../rules/vector { Vector }
import ../rules/winds { layers_of }
import ../rules/wording { clock }
import ../state/preferences
import ./chart { Chart, hue_of }

const least_extent = 120.0  // In meters.
const label_room = 38.0

pub view GroundTrack(run: Run) {
  live layers = layers_of(run)
  live frame = Frame.around(@layers.map(layer => layer.position()), least_extent)
  live launch = @frame.spot(Vector {})
  live spots = @layers.map(layer => @frame.spot(layer.position()))
  live labeled = with_room(@spots, label_room)
  live units = preferences.units
  live ring_step = round_step(@frame.extent / 5.0 / @units.meters) * @units.meters

  <Chart title="Ground track" note="North is up · rings every {@units.length(@ring_step)}">
    <svg
      class="track"
      viewBox="0 0 {side} {side}"
      role="img"
      aria-label="The balloon's ground track"
    >
      <Rings center={@launch} step={@frame.scaled(@ring_step)}/>
      for i, layer in @layers {
        (from, to) = (@spots.get(i - 1) else @launch, @spots[i])
        <g style.color="hsl({hue_of(layer, @layers)} 80% 72%)">
          <line
            class="leg"
            class.averaged={layer.span.is_averaged()}
            x1={from.x}
            y1={from.y}
            x2={to.x}
            y2={to.y}
          />
          <circle class="fix" cx={to.x} cy={to.y} r="3.5"/>
          if layer.span.is_averaged() {
            <Beside from={from} to={to} along={0.5} offset={-9.0} text="gap, averaged"/>
          }
          if @labeled.has(i) {
            time = clock(run.plan.seconds_at(layer.span.to))
            <Beside from={from} to={to} along={1.0} offset={12.0} text={time}/>
          }
        </g>
      }
      <path class="launch" d="M{@launch.x} {@launch.y}m0-7 6 11h-12z"/>
      if @spots.last() is some(latest) {
        <circle class="balloon" cx={latest.x} cy={latest.y} r="6"/>
      }
    </svg>
  </Chart>
}

// These run on past the square, to fill a box of any shape.
view Rings(center: Spot, step: F64) {
  <g class="rings">
    for ring in 1..=12 {
      <circle cx={center.x} cy={center.y} r={(step * F64(ring)).round_to(1)}/>
    }
    <path d="M{center.x} -800v2000M-800 {center.y}h2000"/>
  </g>
  <g class="north" transform="translate(18 26)">
    <path d="M0-16 6 2 0-2-6 2z"/>
    <text y="12" text-anchor="middle">"N"</text>
  </g>
}

// A label that stands off to one side of a leg, clear of the line.
view Beside(from: Spot, to: Spot, along: F64, offset: F64, text: Str) {
  angle = (to.y - from.y).atan2(to.x - from.x)
  (dx, dy) = (angle.sin() * offset, -angle.cos() * offset)

  <text
    class="label"
    x={from.x + (to.x - from.x) * along + dx}
    y={from.y + (to.y - from.y) * along + dy}
    text-anchor={if dx > 2.0 { "start" } else if dx < -2.0 { "end" } else { "middle" }}
  >
    {text}
  </text>
}
