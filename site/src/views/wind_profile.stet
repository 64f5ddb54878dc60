// The layers stacked as they are in the sky, each as thick as the air that it stands for.
import ../rules/doubts { doubts_of }
import ../rules/labels { layer_labels }
import ../rules/run { Run }
import ../rules/winds { Wind, layers_of }
import ../state/preferences
import ./chart { Chart, hue_of }

// A bar is full at no less than this many meters a second, so that light winds look light.
const least_full_speed = 5.0

pub view WindProfile(run: Run) {
  live layers = layers_of(run)
  live doubts = doubts_of(run)
  live full_speed = max(@layers.map(layer => layer.speed).max() else 0.0, least_full_speed)

  <Chart title="Wind by layer" note="Direction it blows from">
    if @layers.is_empty() {
      <p class="nothing">"The first layer appears with the first sighting."</p>
    } else {
      <ol class="profile" tabindex="0" aria-label="Layers, from the top down">
        for layer in @layers.reversed() {
          intervals = layer.span.to - layer.span.from
          <li
            class.averaged={layer.span.is_averaged()}
            style.color="hsl({hue_of(layer, @layers)} 80% 72%)"
            style.grid-row="span {intervals}"
            style.min-height="calc({intervals} * 2.1rem)"
          >
            <span class="height">{preferences.units.length(layer.top)}</span>
            <WindArrow wind={layer.wind()}/>
            <div>
              <b class="wind">{preferences.units.wind(layer.wind())}</b>
              for i, label in layer_labels(run, @doubts, layer.span) key i {
                <small class.rough={label is :rough}>{label.text()}</small>
              }
            </div>
            <span class="bar" style.width="{(100.0 * layer.speed / @full_speed).round()}%"></span>
          </li>
        }
      </ol>
    }
  </Chart>
}

// It points the way that a balloon would drift, with north at the top.
pub view WindArrow(wind: Wind) {
  <svg class="arrow" viewBox="-12 -12 24 24" aria-hidden="true">
    if wind.is_calm() {
      <circle r="5" fill="none" stroke="currentColor" stroke-width="2"/>
    } else {
      <path d="M0-11 6.5-1H2V11H-2V-1H-6.5z" transform="rotate({F64(wind.toward) / 10.0})"/>
    }
  </svg>
}
