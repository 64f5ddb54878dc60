// The heights that a map's key lists beside each label.
import ./bands { Band }
import ./doubts { Doubt }
import ./heights { joined }
import ./labels { Label, doubt_label, gap_label, is_next_to_doubt, layer_labels }
import ./misreading { misreading_of }
import ./run { Run }
import ./spans { Span }
import ./wording { Units }

pub fn averaged_heights(bands: [Band], units: Units) -> List<Text> {
  claim result.size == bands.count(band => band.is_averaged())
  claim every band in bands {
    if band.is_averaged() { result.has(units.heights(band.air)) }
  }

  bands.filter(band => band.is_averaged()).map(band => units.heights(band.air))
}

pub fn labeled_heights(bands: [Band], label: Label, units: Units) -> List<Text> {
  claim result.size == bands.count(band => band.labels.has(label))
  claim every band in bands {
    if band.labels.has(label) { result.has(units.heights(band.air)) }
  }

  bands.filter(band => band.labels.has(label)).map(band => units.heights(band.air))
}

// Most of a long run may be rough, so those that touch are given as one.
pub fn rough_heights(bands: [Band], units: Units) -> List<Text> {
  rough = bands.filter(band => band.labels.has(:rough))
  joined(rough.map(band => band.air)).map(air => units.heights(air))
}

// A key goes by labels alone, and for a layer those say just what's so.
pub proof fn a_key_finds_just_its_layers(band: Band, run: Run, doubts: [Doubt], span: Span) {
  require layer_labels(run, doubts, span) returns _, band.labels == layer_labels(run, doubts, span)
  require gap_label(run.plan, span) returns _, doubt_label(doubts, span.to) returns _

  claim band.is_averaged() == (span.to - span.from > 1)
  claim band.labels.has(:in_doubt) == (doubt_label(doubts, span.to) == :in_doubt)
  claim band.labels.has(:checked) == (doubt_label(doubts, span.to) == :checked)
  claim band.labels.has(:next_to_doubt) == is_next_to_doubt(doubts, span)
  claim band.labels.has(:rough) == misreading_of(run, span).is_rough()
}
