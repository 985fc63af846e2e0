import ./reading

// Returns each match, as the units that it covers.
fn matches(title: Str, text: Str) -> List<Text> {
  (units, is_loose) = (reading.units_of(title), reading.has_loose_letter(title))
  query = pattern.parse(text) else panic("it isn't blank")
  List
    .filled_by(units.size, at => {
      Text.from_utf16(units[at..at + size_at(query, units[at..], is_loose)])
    })
    .filter(found => not found.is_empty())
}

// A mark may be left out, but one that's typed has to be there.
test matches {
  "가?!나", "가나"     => ["가?!나"]
  "가?!나", "가!나"    => ["가?!나"]
  "가?!나", "가!?나"   => []
  "가나!", "가!나"     => []
  "가+나", "가나"      => []
  "가,나!", "간!"      => ["가,나!"]
  "자.ㅇ난!", "장난!"  => ["자.ㅇ난!"]
  "자ㅇ!난", "자!ㅇ난" => []
}

// A match takes no more marks at its ends than it needs.
test matches {
  "[[가]]", "가"     => ["가"]
  "[[가]]", "[가]"   => ["[가]"]
  "[(가)]", "[가]"   => ["[(가)]"]
  "??!!", "?!"       => ["?!"]
  "...", ".."        => ["..", ".."]
  "!가!각", "!각"    => ["!가!각", "!각"]
  "((ㄱㅏ))", "(가)" => ["(ㄱㅏ)"]
}
