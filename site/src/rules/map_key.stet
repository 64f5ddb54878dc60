// The heights that a map's key lists beside each label.
import ./bands { Band }
import ./heights { joined }
import ./wording { Units, rough_label }

pub fn averaged_heights(bands: [Band], units: Units) -> List<Text> {
  claim result.size == bands.count(band => band.is_averaged())
  claim every band in bands {
    if band.is_averaged() { result.has(units.heights(band.air)) }
  }

  bands.filter(band => band.is_averaged()).map(band => units.heights(band.air))
}

pub fn labeled_heights(bands: [Band], label: Str, units: Units) -> List<Text> {
  claim result.size == bands.count(band => band.notes.has(label))
  claim every band in bands {
    if band.notes.has(label) { result.has(units.heights(band.air)) }
  }

  bands.filter(band => band.notes.has(label)).map(band => units.heights(band.air))
}

// Most of a long run may be rough, so those that touch are given as one.
pub fn rough_heights(bands: [Band], units: Units) -> List<Text> {
  rough = bands.filter(band => band.notes.has(rough_label))
  joined(rough.map(band => band.air)).map(air => units.heights(air))
}
