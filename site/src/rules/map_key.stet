// The heights that a map's key lists beside each label.
import ./doubts { Doubt }
import ./heights { joined }
import ./labels { Label, doubt_label, gap_label, is_next_to_doubt, layer_labels }
import ./misreading { misreading_of }
import ./rows { Row }
import ./run { Run }
import ./spans { Span }
import ./wording { Units }

pub fn averaged_heights(rows: [Row], units: Units) -> List<Text> {
  claim result.size == rows.count(row => row.is_averaged())
  claim every row in rows {
    if row.is_averaged() { result.has(units.heights(row.air)) }
  }

  rows.filter(row => row.is_averaged()).map(row => units.heights(row.air))
}

pub fn labeled_heights(rows: [Row], label: Label, units: Units) -> List<Text> {
  claim result.size == rows.count(row => row.labels.has(label))
  claim every row in rows {
    if row.labels.has(label) { result.has(units.heights(row.air)) }
  }

  rows.filter(row => row.labels.has(label)).map(row => units.heights(row.air))
}

// Most of a long run may be rough, so those that touch are given as one.
pub fn rough_heights(rows: [Row], units: Units) -> List<Text> {
  rough = rows.filter(row => row.labels.has(:rough))
  joined(rough.map(row => row.air)).map(air => units.heights(air))
}

// A key goes by labels alone, and for a layer those say just what's so.
pub proof fn a_key_finds_just_its_layers(row: Row, run: Run, doubts: [Doubt], span: Span) {
  require layer_labels(run, doubts, span) returns _, row.labels == layer_labels(run, doubts, span)
  require gap_label(run.plan, span) returns _, doubt_label(doubts, span.to) returns _

  claim row.is_averaged() == (span.to - span.from > 1)
  claim row.labels.has(:in_doubt) == (doubt_label(doubts, span.to) == :in_doubt)
  claim row.labels.has(:checked) == (doubt_label(doubts, span.to) == :checked)
  claim row.labels.has(:next_to_doubt) == is_next_to_doubt(doubts, span)
  claim row.labels.has(:rough) == misreading_of(run, span).is_rough()
}
