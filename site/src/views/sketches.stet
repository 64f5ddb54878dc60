// The guide's pictures. Each follows what she has set, and says nothing that the words don't.
import ../rules/angles { Bearing }

pub view BubbleLevel(steps_left: Int) {
  <svg viewBox="-120 -120 240 240" aria-hidden="true">
    for screw in 0..3 {
      <circle class="screw" cy="-92" r="19" transform="rotate({screw * 120})"/>
    }
    <circle class="plate" r="88"/>
    <circle class="vial" r="62"/>
    <circle class="bubble" r="14" style.translate="{steps_left * 11}px {steps_left * -9}px"/>
    <path class="etched" d="M-62 0H-19M19 0H62M0-62V-19M0 19V62"/>
    <circle class="etched" r="19"/>
    <circle class="etched" r="40"/>
  </svg>
}

pub view Circle(at_north: Bearing) {
  <svg viewBox="-120 -128 240 240" aria-hidden="true">
    <circle class="plate" r="96"/>
    <g transform="rotate({F64(at_north) / -10.0})">
      for degrees in 0..360 by 5 {
        <g transform="rotate({degrees})">
          <path class="tick" d="M0-94v{if degrees % 30 == 0 { 13 } else { 6 }}"/>
          if degrees % 30 == 0 { <text y="-67">{degrees}</text> }
        </g>
      }
    </g>
    <path class="red" d="M0-56 10 0H-10z"/>
    <path class="pale" d="M0 56 10 0H-10z"/>
    <circle class="plate" r="4"/>
    <text class="large" y="-105">"N"</text>
  </svg>
}

pub view WeighOff(grams: Int) {
  <svg viewBox="-120 -175 240 240" aria-hidden="true">
    <g class="growing" style.scale={1.6 + F64(grams).cbrt() * 0.85}><PilotBalloon/></g>
    <path class="tick" d="M0 0V30"/>
    <path class="plate" d="M-20 30H20L26 56H-26z"/>
    <text y="47">"{grams} g"</text>
  </svg>
}

pub view Release() {
  <svg viewBox="-120 -230 240 240" preserveAspectRatio="xMidYMax meet" aria-hidden="true">
    <path class="trail" d="M-5-70C20-95 15-130 48-160"/>
    <g transform="translate(52 -166) rotate(12) scale(2)"><PilotBalloon/></g>
    <g transform="translate(-45 -6)"><Theodolite/></g>
    <path class="ground" d="M-600 10Q0-28 600 10z"/>
  </svg>
}

// Its neck is at the origin.
pub view PilotBalloon() {
  <path class="red" d="M-1.2 0-.6-1.6C-5-3-10-8-10-14a10 10 0 0 1 20 0C10-8 5-3 .6-1.6L1.2 0z"/>
  <path class="shine" d="M-6.5-15.5a7 7 0 0 1 4-5"/>
}

// It stands on the origin, and looks up and to the right.
pub view Theodolite() {
  <path class="silhouette" d="M-22 0-4-52M22 0 4-52M3 2 0-52M-9-54H9M-5-56V-70M5-56V-70"/>
  <path class="ground" d="M-16-3H2V-5H20V5H2V3H-16z" transform="translate(0 -72) rotate(-45)"/>
  <circle class="ground" cy="-70" r="8"/>
}
