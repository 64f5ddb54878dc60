// Divides a flight into the stretches that a wind can be worked out for.
import ./run { Run }

// From one sighting to the next that was seen, by their numbers. The release is number 0.
pub data Span { from: Int, to: Int }

pub fn Span.missed_count(self) -> Int { @to - @from - 1 }

pub fn Span.is_averaged(self) -> Bool { @missed_count() > 0 }

pub fn Span.touches(self, other: Span) -> Bool { @to == other.from or @from == other.to }

pub fn spans_of(run: Run) -> List<Span> {
  // The spans go up from the ground, with no hole or overlap.
  claim every i, span in result {
    span.from == if i == 0 { 0 } else { result[i - 1].to }
  }

  claim every span in result { 0 <= span.from < span.to <= run.sightings.size }

  // Each ends at a real sighting, and passes over only missed ones. None is left above the last.
  claim every span in result { bridges_only_gaps(run, span) }
  claim every number: Int { number <= top_of(result) or run.sighting(number) is none }

  // So a span is called averaged exactly when there's a gap in it.
  claim every span in result { span.is_averaged() == (run.sighting(span.from + 1) is none) }

  var spans = List<Span>(), from = 0
  for to in 1..=run.sightings.size {
    // The next span begins where the last one ended.
    invariant from == top_of(spans) and 0 <= from < to

    // Everything since the last span has been missed.
    invariant every number in (from + 1)..to { run.sighting(number) is none }

    if run.sighting(to) is none { continue }
    spans.push(Span { from, to })
    from = to
  }

  spans
}

pub spec fn bridges_only_gaps(run: Run, span: Span) -> Bool {
  span.from < span.to
    and run.sighting(span.to) is not none
    and every number in (span.from + 1)..span.to { run.sighting(number) is none }
}

spec fn top_of(spans: [Span]) -> Int { spans.last()?.to else 0 }
