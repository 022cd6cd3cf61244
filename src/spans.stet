// Stretches of time, and the search for an opening among them.

// Minutes since 1970 began in UTC. The calendar has no finer unit.
pub type Minute = Int

// The minutes from `start` up to `end`, which isn't included.
pub data Span { start: Minute, end: Minute }

pub fn Span.overlaps(self, other: Span) -> Bool { @start < other.end and other.start < @end }

// Whether no minute from `start` up to `end` is in any of the `busy` spans.
pub spec fn is_clear(start: Minute, end: Minute, busy: [Span]) -> Bool {
  every span in busy { end <= span.start or span.end <= start }
}

// Returns the first start for `length` minutes that lie in `within` and touch nothing that's busy.
// The busy spans may overlap, and come in any order.
pub fn earliest_opening(within: Span, length: Int, busy: [Span]) -> Minute? {
  claim if result is some(start) {
    within.start <= start and start + length <= within.end and is_clear(start, start + length, busy)
  }

  claim every start in within.start..=within.end - length {
    if is_clear(start, start + length, busy) { result is some(found) and found <= start }
  }

  var start = within.start
  in_order = busy.sorted_by(span => span.start)
  for at, span in in_order {
    invariant every passed in in_order[..at] { passed.end <= start }

    // Each start that's skipped runs into the span that it's skipped for, so the first is found.
    invariant every earlier in within.start..start { not is_clear(earlier, earlier + length, busy) }

    if start + length <= span.start { break }
    start = max(start, span.end)
  }

  if start + length <= within.end { start } else { none }
}

pub spec fn covers(spans: [Span], minute: Minute) -> Bool {
  any span in spans { span.start <= minute < span.end }
}

pub proof fn clear_of_each_minute(start: Minute, end: Minute, busy: [Span]) {
  require start < end, every span in busy { span.start < span.end }
  claim is_clear(start, end, busy) == every minute in start..end { not covers(busy, minute) }

  if busy.first_where(span => start < span.end and span.start < end) is some(span) {
    prove covers(busy, max(start, span.start))
  }
}

// Returns the parts of `within` that none of the spans covers.
pub fn gaps(within: Span, spans: [Span]) -> List<Span> {
  claim every minute in within.start..within.end { covers(result, minute) != covers(spans, minute) }
  claim every gap in result { gap.start < gap.end }

  var found = List<Span>(), reached = within.start
  in_order = spans.sorted_by(span => span.start)
  for at, span in in_order {
    invariant every passed in in_order[..at] { passed.end <= reached }
    invariant every gap in found { gap.start < gap.end <= reached }
    invariant every minute in within.start..reached {
      covers(found, minute) != covers(spans, minute)
    }

    if reached < span.start {
      found.push(Span { start: reached, end: span.start })
      reached = span.start
    }

    reached = max(reached, span.end)
  }

  if reached < within.end { found.push(Span { start: reached, end: within.end }) }
  found
}
