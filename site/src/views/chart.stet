// What the drawings have in common.
import ../rules/winds { Layer }

pub view Chart(title: Str, note: Str, children: view()) {
  <figure>
    <figcaption><h2>{title}</h2><small>{note}</small></figcaption>
    children()
  </figure>
}

// A layer has the same color in every drawing, from sunrise gold at the ground to blue at the top.
pub fn hue_of(layer: Layer, layers: [Layer]) -> Int {
  ceiling = max(layers.last()?.top else 0.0, 300.0)
  (400.0 - 210.0 * layer.bottom / ceiling).to_int_clamped(0, 400) % 360
}
