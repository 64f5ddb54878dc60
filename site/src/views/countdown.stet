// The count to the release or to the next sighting, beside a view through the eyepiece.
import ../rules/run { Run }
import ../rules/wording { clock }
import ../state/flights
import ../state/preferences

const last_seconds = 5

pub view Countdown(run: Run) {
  live is_released = flights.now >= run.released_at
  live coming = if @is_released { run.called(flights.now) + 1 } else { 0 }
  live seconds_left = (run.moment_of(@coming) - flights.now).ms().ceil_div(1000)
  live is_counting = run.is_counting(flights.now)
  live whole_wait = if @is_released { run.plan.interval } else { last_seconds }

  <div class="countdown" class.imminent={@is_counting and @seconds_left <= last_seconds}>
    <Eyepiece
      fraction_left={if @is_counting { F64(@seconds_left) / F64(@whole_wait) } else { 0.0 }}
      height={run.plan.height_at(@coming)}
    />
    <p class="coming">
      if not @is_counting {
        <strong>"No more calls"</strong>
        <span>"Any sighting can still be typed or corrected."</span>
      } else if @is_released {
        <strong>"Next sighting {clock(run.plan.seconds_at(@coming))}"</strong>
        <span>"at {preferences.units.length(run.plan.height_at(@coming))}"</span>
      } else {
        <strong>"Hold it up"</strong>
        <span>"Let go at zero."</span>
      }
    </p>
    if @is_counting {
      <p class="seconds" role="timer" aria-label="Seconds left">{@seconds_left}</p>
    }
  </div>
}

// The ring runs down with the count, and the balloon shrinks as it climbs.
view Eyepiece(fraction_left: F64, height: F64) {
  <svg viewBox="-50 -50 100 100" aria-hidden="true">
    <linearGradient id="eyepiece-sky" x2="0" y2="1">
      <stop offset="0" stop-color="#5b74b8"/>
      <stop offset="1" stop-color="#f3c1a0"/>
    </linearGradient>
    <circle r="39" class="sky"/>
    <circle class="balloon" r={3.0 + 1500.0 / (height + 100.0)}/>
    <path class="crosshair" d="M-39 0H-8M8 0H39M0-39V-8M0 8V39"/>
    <circle class="rim" r="46"/>
    <circle class="ring" r="46" pathLength="1" stroke-dashoffset={1.0 - fraction_left}/>
  </svg>
}
