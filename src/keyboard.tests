import unicode
import /tests/support/samples
import /tests/support/typist

test add_consonant {
  '다', 'ㄹ' => '달'
  '달', 'ㄱ' => '닭'
  '이', 'ㅆ' => '있'
  '닭', 'ㄱ' => none
  '잇', 'ㅅ' => none
  '다', 'ㄸ' => none
  '다', 'ㅏ' => none
  'a', 'ㄱ'  => none
}

test remove_consonant {
  '달' => ('다', 'ㄹ')
  '닭' => ('달', 'ㄱ')
  '밖' => ('바', 'ㄲ')
  '다' => none
  'ㄺ' => none
  '😀' => none
}

test "a consonant that's removed from any syllable can be typed back" {
  for code in 0xac00..=0xd7a3 {
    c = Char.of(u32(code)) else panic("a syllable is a character")
    expect letters_of(c)?.syllable() == c
    expect (remove_consonant(c) is none) == ((code - 0xac00) % 28 == 0)
    if remove_consonant(c) is some((rest, consonant)) { expect add_consonant(rest, consonant) == c }
  }
}

test "the openings and vowels are the ones that Unicode pairs with the letters of split text" {
  for i, key in openings {
    expect unicode.nfkd("{key}").char_list().map(c => Int(c)) == [0x1100 + i]
  }

  for i, key in vowels {
    expect unicode.nfkd("{key}").char_list().map(c => Int(c)) == [0x1161 + i]
  }
}

test "every character has the keys that the simulated keyboard types it with" {
  for c in samples.every_char(0, 0xffff).chars {
    if keys_of_pair(c) is not none { continue }
    expect keys_of(u16(Int(c))).all() == typist.keys_of(c).char_list().map(key => Int(key))
  }

  expect keys_of(0xd83d).all() == [0xd83d]
}
