// The parts of one title that a query matched.

import ./reading { Span }

// Whether a caller can draw the spans from left to right: none is empty, and each ends before the
// next starts.
spec fn are_apart(spans: [Span]) -> Bool {
  every i in 0..spans.size {
    spans[i].start < spans[i].end and (i == 0 or spans[i - 1].end < spans[i].start)
  }
}

spec fn covers(spans: [Span], byte: Int) -> Bool {
  any span in spans { span.start <= byte < span.end }
}

// Adds a span that starts no earlier than any before it. If it touches the last, they're merged.
pub fn add(edit spans: List<Span>, span: Span) {
  require span.start < span.end
  require spans.is_empty() or spans[spans.size - 1].start <= span.start

  claim if are_apart(old spans) { are_apart(spans) }

  // Merging loses no byte and adds none, so it can't move an edge into a syllable.
  claim every byte: Int {
    covers(spans, byte) == (covers(old spans, byte) or span.start <= byte < span.end)
  }

  if edit spans.last() is some(last) and span.start <= last.end {
    last.end = max(last.end, span.end)
  } else {
    spans.push(span)
  }
}
