fn described_slot(slot: Slot) -> Text {
  (typed, first, last) = (unit_text(slot.typed), unit_text(slot.first), unit_text(slot.last))
  if slot.typed == slot.last { typed } else { "[{typed} {first}-{last}]" }
}

fn unit_text(unit: u16) -> Text {
  if Char.of(unit) is some(c) { "{c}" } else { "<{unit.hex(4)}>" }
}

fn described_pattern(slots: Pattern) -> Text { slots.map(slot => described_slot(slot)).join("") }

fn described(text: Str) -> Text {
  query = parse(text) else return ""
  query.patterns.map(slots => described_pattern(slots)).join(" or ")
}

test described {
  " "     => ""
  "ㄱ"    => "[ㄱ 가-깋]"
  "가"    => "[가 가-갛]"
  "고"    => "[고 고-굏]"
  "ㅗ"    => "[ㅗ ㅘ-ㅚ]"
  "각"    => "[각 갃-갃] or 가[ㄱ 가-깋]"
  "고 달" => "고[달 닭-닳] or 고다[ㄹ 라-맇]"
  "닭"    => "닭 or 달[ㄱ 가-깋] or 다[ㄹ 라-맇][ㄱ 가-깋]"
  "달ㄱ"  => "달[ㄱ 가-깋] or 다[ㄹ 라-맇][ㄱ 가-깋] or 닭"
  "홧ㄱ"  => "홧[ㄱ 가-깋] or 화[ㅅ 사-싷][ㄱ 가-깋]"
  "간다"  => "간[다 다-닿]"
  "가ㄴ"  => "가[ㄴ 나-닣] or [간 갅-갆]"
  "가ㄸ"  => "가[ㄸ 따-띻]"
  "ㄳ"    => "[ㄱ 가-깋][ㅅ 사-싷]"
  "간A😀" => "간a<d83d><de00> or 가[ㄴ 나-닣]a<d83d><de00>"
}
