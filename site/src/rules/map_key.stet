// The heights that a map's key lists beside each label.
import ./bands { Band }
import ./doubts { Doubt, is_next_to_doubt, is_rough }
import ./heights { joined }
import ./run { Run }
import ./spans { Span }
import ./wording { Units, doubt_note, gap_note, layer_notes, rough_label }

pub fn averaged_heights(bands: [Band], units: Units) -> List<Text> {
  claim result.size == bands.count(band => band.is_averaged())
  claim every band in bands {
    if band.is_averaged() { result.has(units.heights(band.air)) }
  }

  bands.filter(band => band.is_averaged()).map(band => units.heights(band.air))
}

pub fn labeled_heights(bands: [Band], label: Str, units: Units) -> List<Text> {
  claim result.size == bands.count(band => band.notes.has(label))
  claim every band in bands {
    if band.notes.has(label) { result.has(units.heights(band.air)) }
  }

  bands.filter(band => band.notes.has(label)).map(band => units.heights(band.air))
}

// Most of a long run may be rough, so those that touch are given as one.
pub fn rough_heights(bands: [Band], units: Units) -> List<Text> {
  rough = bands.filter(band => band.notes.has(rough_label))
  joined(rough.map(band => band.air)).map(air => units.heights(air))
}

// A key goes by labels alone, and for a layer those say just what's so.
pub proof fn a_key_finds_just_its_layers(band: Band, run: Run, doubts: [Doubt], span: Span) {
  require layer_notes(run, doubts, span) returns _, band.notes == layer_notes(run, doubts, span)
  require gap_note(run.plan, span) returns _, doubt_note(doubts, span.to) returns _

  claim band.is_averaged() == (span.to - span.from > 1)
  claim band.notes.has("In doubt") == (doubt_note(doubts, span.to) == "In doubt")
  claim band.notes.has("Unusual, but checked")
    == (doubt_note(doubts, span.to) == "Unusual, but checked")
  claim band.notes.has("Next to a doubt") == is_next_to_doubt(doubts, span)
  claim band.notes.has("Rough") == is_rough(run, span)
}
