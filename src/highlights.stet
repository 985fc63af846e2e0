// The parts of one title that a query matched.

import ./reading { Span }

// Whether a caller can draw the spans from left to right: none is empty, and each ends before the
// next starts.
pub spec fn are_apart(spans: [Span]) -> Bool {
  every i in 0..spans.size {
    spans[i].start < spans[i].end and (i == 0 or spans[i - 1].end < spans[i].start)
  }
}

pub spec fn covers(spans: [Span], byte: Int) -> Bool {
  any span in spans { span.start <= byte < span.end }
}

pub spec fn is_added(before: [Span], span: Span, after: [Span]) -> Bool {
  // Merging loses no byte and adds none, and makes no new edge, so it can't put one in a syllable.
  is_exact = every byte: Int {
    covers(after, byte) == (covers(before, byte) or span.start <= byte < span.end)
  }

  has_old_edges = every each in after {
    (each.start == span.start or any earlier in before { earlier.start == each.start })
      and (each.end == span.end or any earlier in before { earlier.end == each.end })
  }

  is_in_order = (are_apart(after) or not are_apart(before))
    and after.size > 0
    and after[after.size - 1].start <= span.start
  is_exact and has_old_edges and is_in_order
}

// Adds a span that starts no earlier than any before it. If it touches the last, they're merged.
pub fn add(edit spans: List<Span>, span: Span) {
  spec is_in_order = (old spans).last() is not some(latest) or latest.start <= span.start
  claim if span.start < span.end and is_in_order { is_added(old spans, span, spans) }

  if edit spans.last() is some(last) and span.start <= last.end {
    last.end = max(last.end, span.end)
  } else {
    spans.push(span)
  }
}

// Returns the highlights that cover what either of two lists of highlights does.
pub fn union(first: [Span], take second: List<Span>) -> List<Span> {
  if first.is_empty() { return second }

  var merged = List<Span>(), next: Size = 0
  for span in first {
    while next < second.size and second[next].start < span.start {
      add(edit merged, second[next])
      next += 1
    }

    add(edit merged, span)
  }

  for span in second[next..] { add(edit merged, span) }
  merged
}
