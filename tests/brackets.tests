// Shows highlights as the tickets do.

import hangul { Span }

pub fn with_brackets(title: Str, spans: [Span]) -> Text {
  var text: Text = title
  for span in reverse spans {
    text.insert(span.end, "]")
    text.insert(span.start, "[")
  }

  text
}
