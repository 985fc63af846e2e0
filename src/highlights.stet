// The parts of one title that a query matched.

import ./reading { Span }

// Adds a span that starts no earlier than any before it. If it touches the last, they're merged, so
// that a caller can draw the spans from left to right.
pub fn add(edit spans: List<Span>, span: Span) {
  if edit spans.last() is some(last) and span.start <= last.end {
    last.end = max(last.end, span.end)
  } else {
    spans.push(span)
  }
}
