fn described(text: Str) -> Text {
  var parts = List<Text>(), start: Size = 0
  for grapheme in unicode.graphemes(text) {
    span = grapheme_span(text, start, grapheme)
    for c in Text.from_utf16(units_of(grapheme)).chars { parts.push("{c}{span.start}-{span.end}") }
    start = span.end
  }

  parts.join(" ")
}

test described {
  ""                           => ""
  "신의 탑"                    => "신0-3 의3-6 탑7-10"
  "A\u{3000}é\n😀"             => "a0-1 é4-6 😀7-11"
  "ㄳ"                         => "ㄱ0-3 ㅅ0-3"
  "\u{1112}\u{1161}\u{11ab}글" => "한0-9 글9-12"
  "하\u{11ab}"                 => "한0-6"
  "\u{1112}\u{119e}\u{11ab}"   => "ㅎ0-9 \u{119e}0-9 \u{11ab}0-9"
  "e\u{301}"                   => "e0-3 \u{301}0-3"
}
