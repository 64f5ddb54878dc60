// The pieces of a drawing of the ground.
import math { pi }
import ../rules/labels { Label }
import ../rules/map_frame { Spot, side }
import ../rules/map_key { averaged_heights, labeled_heights, rough_heights }
import ../rules/rows { Row }
import ../rules/spoke_labels
import ../state/preferences

// The rings run on past the square, to fill a box of any shape.
pub view RingMap(label: Str, center: Spot, ring_step: F64, children: view(), ...svg) {
  <svg class="map" viewBox="0 0 {side} {side}" role="img" aria-label={label} ...>
    <g class="rings">
      for ring in 1..=12 {
        <circle cx={center.x} cy={center.y} r={(ring_step * F64(ring)).round_to(1)}/>
      }
      <path d="M{center.x} -800v2000M-800 {center.y}h2000"/>
    </g>
    <g class="north" transform="translate(16 24)">
      <path d="M0-16 6 2 0-2-6 2z"/>
      <text y="12" text-anchor="middle">"N"</text>
    </g>
    children()
    <path class="launch" d="M{center.x} {center.y}m0-7 6 11h-12z"/>
  </svg>
}

pub view Leg(from: Spot, to: Spot, hue: Int, is_averaged: Bool) {
  <g style.color="hsl({hue} 80% 72%)">
    <line class="leg" class.averaged={is_averaged} x1={from.x} y1={from.y} x2={to.x} y2={to.y}/>
    <circle class="fix" cx={to.x} cy={to.y} r="3.5"/>
  </g>
}

// Labels on a map can crowd each other out, so this names every labeled layer or band below it.
pub view MapKey(rows: List<Row>) {
  live units = preferences.units

  <KeyLine
    class="gap-key"
    label="Dotted lines are averaged across a gap"
    heights={averaged_heights(rows, @units)}
  />
  for i, label in [Label.in_doubt, :checked, :next_to_doubt] key i {
    <KeyLine class="doubt-key" label={label.text()} heights={labeled_heights(rows, label, @units)}/>
  }
  <KeyLine class="rough-key" label={Label.rough.text()} heights={rough_heights(rows, @units)}/>
}

view KeyLine(label: Str, heights: [Text], ...p) {
  if heights.is_empty() { return }

  <p ...>
    "{label}: "
    for i, range in heights key i {
      if i > 0 { " · " }
      <span>{range}</span>
    }
  </p>
}

pub view BalloonMark(at: Spot) { <circle class="balloon" cx={at.x} cy={at.y} r="6"/> }

// `along` is a fraction of the leg, and `turn` is the way from there to the label.
pub table Placing | along: F64 | turn: F64 {
  left_of_end     | 1.0        | -pi / 2.0
  right_of_middle | 0.5        | pi / 2.0
}

// A label that stands clear of its leg. Near the map's edge it's centered, so it isn't cut off.
pub view LegLabel(from: Spot, to: Spot, placing: Placing, text: Str) {
  angle = (to.y - from.y).atan2(to.x - from.x) + placing.turn
  (dx, dy) = (angle.cos() * 10.0, angle.sin() * 13.0)
  (x, y) = (from.x + (to.x - from.x) * placing.along, from.y + (to.y - from.y) * placing.along)
  reach = x + dx + dx.sign() * F64(text.size) * 7.0

  if dx.abs() > 2.0 and 0.0 < reach < side {
    <text class="label" x={x + dx} y={y + dy} text-anchor={if dx > 0.0 { "start" } else { "end" }}>
      {text}
    </text>
  } else {
    <text class="label" x={x} y={y + (13.0).copysign(dy)} text-anchor="middle">{text}</text>
  }
}

pub view SpokeLabel(label: spoke_labels.Label) {
  if label.leader is some(leader) {
    <line class="leader" x1={leader.from.x} y1={leader.from.y} x2={leader.to.x} y2={leader.to.y}/>
  }
  <text class="label haloed" x={label.area.middle.x} y={label.area.middle.y} text-anchor="middle">
    {label.text}
  </text>
}
