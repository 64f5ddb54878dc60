// The illustrations. The guide's follow what she has set, but say no more than its words do.
import ../rules/angles { Bearing }
import ../rules/wording { clock }

pub view BubbleLevel(steps_left: Int) {
  <svg viewBox="-120 -120 240 240" aria-hidden="true">
    for screw in 0..3 {
      <circle class="screw" cy="-92" r="19" transform="rotate({screw * 120})"/>
    }
    <circle class="plate" r="88"/>
    <circle class="vial" r="62"/>
    <circle class="bubble" r="14" style.translate="{steps_left * 11}px {steps_left * -9}px"/>
    <path class="etched" d="M-62 0H-19M19 0H62M0-62V-19M0 19V62"/>
    <circle class="etched" r="19"/>
    <circle class="etched" r="40"/>
  </svg>
}

pub view Circle(at_north: Bearing) {
  <svg viewBox="-120 -128 240 240" aria-hidden="true">
    <circle class="plate" r="96"/>
    <g transform="rotate({F64(at_north) / -10.0})">
      for degrees in 0..360 by 5 {
        <g transform="rotate({degrees})">
          <path class="tick" d="M0-94v{if degrees % 30 == 0 { 13 } else { 6 }}"/>
          if degrees % 30 == 0 { <text y="-67">{degrees}</text> }
        </g>
      }
    </g>
    <path class="red" d="M0-56 10 0H-10z"/>
    <path class="pale" d="M0 56 10 0H-10z"/>
    <circle class="plate" r="4"/>
    <text class="large" y="-105">"N"</text>
  </svg>
}

pub view WeighOff(grams: Int) {
  <svg viewBox="-120 -175 240 240" aria-hidden="true">
    <g class="growing" style.scale={1.6 + F64(grams).cbrt() * 0.85}><PilotBalloon/></g>
    <path class="tick" d="M0 0V30"/>
    <path class="plate" d="M-20 30H20L26 56H-26z"/>
    <text y="47">"{grams} g"</text>
  </svg>
}

pub view Release() {
  <svg viewBox="-120 -230 240 240" preserveAspectRatio="xMidYMax meet" aria-hidden="true">
    <path class="trail" d="M-5-70C20-95 15-130 48-160"/>
    <g transform="translate(52 -166) rotate(12) scale(2)"><PilotBalloon/></g>
    <g transform="translate(-45 -6)"><Theodolite/></g>
    <path class="ground" d="M-600 10Q0-28 600 10z"/>
  </svg>
}

// Its neck is at the origin.
pub view PilotBalloon() {
  <path class="red" d="M-1.2 0-.6-1.6C-5-3-10-8-10-14a10 10 0 0 1 20 0C10-8 5-3 .6-1.6L1.2 0z"/>
  <path class="shine" d="M-6.5-15.5a7 7 0 0 1 4-5"/>
}

// It stands on the origin, and looks up and to the right.
pub view Theodolite() {
  <path class="silhouette" d="M-22 0-4-52M22 0 4-52M3 2 0-52M-9-54H9M-5-56V-70M5-56V-70"/>
  <path class="ground" d="M-16-3H2V-5H20V5H2V3H-16z" transform="translate(0 -72) rotate(-45)"/>
  <circle class="ground" cy="-70" r="8"/>
}

// The meet at first light. The scene runs on to each side of its box, to fill any window.
pub view LaunchField() {
  <svg
    class="launch-field"
    viewBox="0 0 640 600"
    preserveAspectRatio="xMidYMax meet"
    aria-hidden="true"
  >
    for star in 0..70 {
      <circle
        class="star"
        cx={star * 337 % 1900 - 900}
        cy={star * star * 53 % 260}
        r={0.6 + F64(star % 3) * 0.35}
      />
    }
    <circle class="sun" cx="330" cy="560" r="62"/>
    <path
      class="far-hills"
      d="M-2000 600V540Q-1100 470-600 530-300 560 0 522 170 500 330 535T800 515Q1300 450 2600 560V600z"
    />
    <g transform="translate(585 574) scale(0.75)"><HotAirBalloon/></g>
    <g transform="translate(478 566) scale(1.15)"><HotAirBalloon/></g>
    <path class="sight-line" d="M160 395 492 92"/>
    <path class="trail" d="M205 545Q190 480 222 425T330 320Q400 272 446 215T500 112"/>
    for i, (x, y) in [(222, 425), (330, 320), (446, 215)] key i {
      <circle class="pale" cx={x} cy={y} r="4.5"/>
      <text class="moment" x={x + 30} y={y + 16}>{clock(30 * (i + 1))}</text>
    }
    <g transform="translate(500 108) scale(2)"><g class="bobbing"><PilotBalloon/></g></g>
    <path class="ground" d="M-2000 600V580Q-500 590 0 560Q250 548 640 574Q1200 590 2600 575V600z"/>
    <g transform="translate(128 560) scale(1.9)"><Theodolite/><Forecaster/></g>
  </svg>
}

// She stands to the left of a theodolite at the origin, with her eye to it.
view Forecaster() {
  <circle class="ground" cx="-19" cy="-63" r="6.5"/>
  <circle class="ground" cx="-26" cy="-68" r="2.8"/>
  <path class="ground" d="M-22-58Q-38-56-43-27H-27Q-25-42-18-53z"/>
  <path class="silhouette limbs" d="M-39-29-42 1M-31-29-27-14-30 1M-25-51-15-43-7-54"/>
}

// Its basket is on the origin, and its burner lights it from inside.
view HotAirBalloon() {
  <path class="envelope" d="M-9-24C-22-50-52-70-52-102a52 50 0 0 1 104 0C52-70 22-50 9-24z"/>
  <path class="gore" d="M-6-24C-14-50-33-70-33-102a33 50 0 0 1 66 0C33-70 14-50 6-24z"/>
  <path class="envelope" d="M-2-24C-5-50-12-70-12-102a12 50 0 0 1 24 0C12-70 5-50 2-24z"/>
  <path class="sun" d="M0-27Q5-17 0-13-5-17 0-27"/>
  <path class="ground" d="M-7 0V-10L-9.5-24H-8L-5.5-10H5.5L8-24H9.5L7-10V0z"/>
}
