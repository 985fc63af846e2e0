import ./reading

// Returns each stretch of matches, as the units that it covers.
fn matches(title: Str, text: Str) -> List<Text> {
  (units, is_loose) = (reading.units_of(title), reading.has_loose_letter(title))
  query = pattern.parse(text) else panic("it isn't blank")
  var found = List<Text>(), from: Size = 0
  while next_stretch(query, units, is_loose, from) is some(stretch) {
    found.push(Text.from_utf16(units[stretch.first..stretch.end]))
    from = stretch.last + 1
  }

  found
}

// A mark may be left out, but one that's typed has to be there.
test matches {
  "가?!나", "가나"     => ["가?!나"]
  "가?!나", "가!나"    => ["가?!나"]
  "가?!나", "가!?나"   => []
  "가나!", "가!나"     => []
  "가+나", "가나"      => []
  "가,나!", "간!"      => ["가,나!"]
  "자.ㅇ난!", "장난!"  => ["자.ㅇ난!"]
  "자ㅇ!난", "자!ㅇ난" => []
}

// A match takes no more marks at its ends than it needs.
test matches {
  "[[가]]", "가"     => ["가"]
  "[[가]]", "[가]"   => ["[가]"]
  "[(가)]", "[가]"   => ["[(가)]"]
  "??!!", "?!"       => ["?!"]
  "!가!각", "!각"    => ["!가!각", "!각"]
  "((ㄱㅏ))", "(가)" => ["(ㄱㅏ)"]
}

// Matches of nothing but marks come with those that start inside them.
test matches {
  "...", ".."       => ["..."]
  ".......", "..."  => [".....", "...."]
  "!?!.?가!?", "!?" => ["!?", "!.?", "!?"]
  "!.!.?!", "!!"    => ["!.!.?!"]
}
