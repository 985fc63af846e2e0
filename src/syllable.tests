import unicode

test compose {
  0, 0, 0    => 0xac00  // 가
  18, 0, 4   => 0xd55c  // 한
  18, 20, 27 => 0xd7a3  // 힣
}

test "every syllable has the parts that Unicode decomposes it into" {
  for c in 0xac00..=0xd7a3 {
    code = u16(c)
    var letters: List<Int> = [opening_base + opening_of(code), vowel_base + vowel_of(code)]
    if ending_of(code) != no_ending { letters.push(ending_base + ending_of(code)) }

    var expected = List<Int>()
    unicode.push_nfd_codes(edit expected, Char.of(code) else panic("a syllable is a character"))
    expect letters == expected
  }
}
