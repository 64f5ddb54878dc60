// A band's average can hide a jet, so its fastest one is reported beside it.
import ./heights { Air, Height }
import ./labels { Label }
import ./slabs { Slab }
import ./winds { Wind }

// A jet is more than this many meters a second faster than its band.
const jet_margin = 2.0

// The only label that a peak can have is "Rough", since its band has its layer's others.
pub data Peak { air: Air, wind: Wind, labels: List<Label> } where labels == [] or labels == [:rough]

// `overlapped` has the layers that share any of the band's air.
pub fn peak_in(band: Air, band_speed: F64, overlapped: [Slab], ceiling: Height?) -> Peak? {
  jets = overlapped.filter(slab => {
    band.has_middle_of(slab.air.below(ceiling)) and is_jet(slab, band_speed)
  })

  fastest = try jets.max_by(slab => slab.wind.speed)
  Peak {
    air: fastest.air.below(ceiling),
    wind: fastest.wind,
    labels: if fastest.labels.has(:rough) { [:rough] } else { [] },
  }
}

// It also has to beat its band by more than a misreading could explain. That's over the margin only
// if it's rough.
fn is_jet(slab: Slab, band_speed: F64) -> Bool {
  slab.wind.speed > band_speed + max(jet_margin, slab.misreading.figure())
}
