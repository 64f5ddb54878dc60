// What has to be said beside a wind wherever it's shown, and which layers get which label. Rules go
// by a label's case, and only `Label.text` has its words.
import ./doubts { Doubt, doubts_of }
import ./misreading { misreading_of }
import ./run { North, Plan, Run }
import ./spans { Span, spans_of }
import ./winds { layers_of }
import ./wording { clock_range }

// A gap's first and last missed moments are in seconds after the release.
pub type Label =
  | averaged(first_missed: Int, last_missed: Int)
  | in_doubt
  | checked
  | next_to_doubt
  | rough

pub fn Label.text(self) -> Text {
  // The other claims go by cases, so these hold each case to the words that pilots are promised.
  claim result.starts_with("Averaged: ") == (self is :averaged(..))
  claim (result == "In doubt") == (self is :in_doubt)
  claim (result == "Unusual, but checked") == (self is :checked)
  claim (result == "Next to a doubt") == (self is :next_to_doubt)
  claim (result == "Rough") == (self is :rough)

  match self {
    :averaged(first, last) => "Averaged: {clock_range(first, last)} missed"
    :in_doubt => "In doubt"
    :checked => "Unusual, but checked"
    :next_to_doubt => "Next to a doubt"
    :rough => "Rough"
  }
}

pub fn listed(labels: [Label]) -> Text { labels.map(label => label.text()).join("; ") }

pub fn with_labels(line: Str, labels: [Label]) -> Text {
  if labels.is_empty() { line } else { "{line} ({listed(labels)})" }
}

// The first's labels, and then any others that the second has.
pub fn merged(one: [Label], other: [Label]) -> List<Label> {
  claim every label in one { result.has(label) }
  claim every label in other { result.has(label) }

  one + other.filter(label => not one.has(label))
}

// In the order that they're shown.
pub fn layer_labels(run: Run, doubts: [Doubt], span: Span) -> List<Label> {
  claim has_labels(run, doubts, span, result)
  claim every label in result {
    gap_label(run.plan, span) == label
      or doubt_label(doubts, span.to) == label
      or (label == :next_to_doubt and is_next_to_doubt(doubts, span))
      or (label == :rough and misreading_of(run, span).is_rough())
  }

  var labels = [gap_label(run.plan, span), doubt_label(doubts, span.to)].filter_map(it => it)
  if is_next_to_doubt(doubts, span) { labels.push(:next_to_doubt) }
  if misreading_of(run, span).is_rough() { labels.push(:rough) }
  labels
}

pub spec fn has_labels(run: Run, doubts: [Doubt], span: Span, labels: [Label]) -> Bool {
  (if gap_label(run.plan, span) is some(label) { labels.has(label) })
    and (if doubt_label(doubts, span.to) is some(label) { labels.has(label) })
    and (if is_next_to_doubt(doubts, span) { labels.has(:next_to_doubt) })
    and (if misreading_of(run, span).is_rough() { labels.has(:rough) })
}

pub fn gap_label(plan: Plan, span: Span) -> Label? {
  claim (result is not none) == (span.to - span.from > 1)
  claim if result is some(label) { label is :averaged(..) }

  if not span.is_averaged() { return none }
  :averaged(plan.seconds_at(span.from + 1), plan.seconds_at(span.to - 1))
}

pub fn doubt_label(doubts: [Doubt], number: Int) -> Label? {
  spec own = doubts.filter(it => it.number() == number)
  claim (result is none) == own.is_empty()
  claim if result is some(label) {
    any it in own {
      label == if it.is_checked() { Label.checked } else { Label.in_doubt }
    }
  }

  doubt = try doubts.first_where(it => it.number() == number)
  if doubt.is_checked() { :checked } else { :in_doubt }
}

// Either of a doubted layer's sightings may be the slip, and each feeds another layer's wind too.
pub fn is_next_to_doubt(doubts: [Doubt], span: Span) -> Bool {
  if doubts.any(it => not it.is_checked() and it.number() == span.to) { return false }
  doubts.any(it => not it.is_checked() and it.layer.span.touches(span))
}

// So a gale, or a wind from across a gap, never passes for an ordinary reading.
pub proof fn the_labels_warn_pilots(run: Run, at: Int, labels: [Label]) {
  require layers_of(run) returns _, doubts_of(run) returns _, 0 <= at < layers_of(run).size

  spec layer = layers_of(run)[at]

  require gap_label(run.plan, layer.span) returns _
  require has_labels(run, doubts_of(run), layer.span, labels)

  claim if layer.speed > 25.0 { labels.has(:in_doubt) or labels.has(:checked) }
  claim every number in (layer.span.from + 1)..=layer.span.to {
    if run.sighting(number) is none {
      any label in labels { label is :averaged(..) }
    }
  }
}

// The slip behind a doubt may be in either of its layer's sightings. So until she answers, no wind
// that's worked out from one of those passes for an ordinary reading.
pub proof fn a_doubt_labels_each_wind_that_shares_a_sighting(
  run: Run,
  span: Span,
  labels: [Label],
) {
  require doubts_of(run) returns _
  require has_labels(run, doubts_of(run), span, labels)
  require spans_of(run).has(span)

  claim every doubt in doubts_of(run) {
    if not doubt.is_checked() and share_a_sighting(span, doubt.layer.span) {
      labels.has(:in_doubt) or labels.has(:next_to_doubt)
    }
  }
}

pub spec fn share_a_sighting(one: Span, other: Span) -> Bool {
  any end in [one.from, one.to] { end == other.from or end == other.to }
}

pub proof fn correcting_north_changes_no_label(run: Run, north: North, span: Span) {
  spec corrected = run.with_north(north)

  require layers_of(run) returns _ and layers_of(corrected) returns _
  require doubts_of(run) returns _ and doubts_of(corrected) returns _
  require spans_of(run).has(span)

  claim layer_labels(corrected, doubts_of(corrected), span)
    == layer_labels(run, doubts_of(run), span)

  doubts.correcting_north_keeps_each_doubt(run, north)
  prove identical(corrected.with_north(run.north), run)
  doubts.correcting_north_keeps_each_doubt(corrected, run.north)
  (before, after) = (doubts_of(run), doubts_of(corrected))
  prove doubt_label(after, span.to) == doubt_label(before, span.to)
  prove is_next_to_doubt(after, span) == is_next_to_doubt(before, span)
  prove misreading_of(corrected, span).is_rough() == misreading_of(run, span).is_rough()
}
