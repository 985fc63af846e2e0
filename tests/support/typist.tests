// Simulates a person who types on a two-set keyboard. It shares nothing with the package.

import ./plain { char }

// The keys for each opening, vowel and ending, in Unicode's order.
pub const openings: List<Str> =
  "ㄱ ㄲ ㄴ ㄷ ㄸ ㄹ ㅁ ㅂ ㅃ ㅅ ㅆ ㅇ ㅈ ㅉ ㅊ ㅋ ㅌ ㅍ ㅎ".words().list()

const vowels: List<Str> = """
  ㅏ ㅐ ㅑ ㅒ ㅓ ㅔ ㅕ ㅖ ㅗ ㅗㅏ ㅗㅐ ㅗㅣ ㅛ ㅜ ㅜㅓ ㅜㅔ ㅜㅣ ㅠ ㅡ ㅡㅣ ㅣ
  """.words()
  .list()

const endings: List<Str> = """
  ㄱ ㄲ ㄱㅅ ㄴ ㄴㅈ ㄴㅎ ㄷ ㄹ ㄹㄱ ㄹㅁ ㄹㅂ ㄹㅅ ㄹㅌ ㄹㅍ ㄹㅎ
  ㅁ ㅂ ㅂㅅ ㅅ ㅆ ㅇ ㅈ ㅊ ㅋ ㅌ ㅍ ㅎ
  """.words()
  .list()

// The keys for each letter from U+3131 to U+314E.
const consonants: List<Str> = """
  ㄱ ㄲ ㄱㅅ ㄴ ㄴㅈ ㄴㅎ ㄷ ㄸ ㄹ ㄹㄱ ㄹㅁ ㄹㅂ ㄹㅅ ㄹㅌ ㄹㅍ ㄹㅎ
  ㅁ ㅂ ㅃ ㅂㅅ ㅅ ㅆ ㅇ ㅈ ㅉ ㅊ ㅋ ㅌ ㅍ ㅎ
  """.words()
  .list()

pub fn keys_of(c: Char) -> Text {
  if c is 'ㄱ'..='ㅎ' { return consonants[Int(c) - 0x3131] }
  if c is 'ㅏ'..='ㅣ' { return vowels[Int(c) - 0x314f] }
  if c is not '가'..='힣' { return "{c}" }

  number = Int(c) - 0xac00
  ending = if number % 28 == 0 { "" } else { endings[number % 28 - 1] }
  "{openings[number / 588]}{vowels[number % 588 / 28]}{ending}"
}

// What a reader types for a character in a search by openings.
pub fn first_key(c: Char) -> Char { keys_of(c).char_list()[0] }

// The character that each run of keys types.
pub const typed_by: Map<Text, Char> = all_by_keys()

fn all_by_keys() -> Map<Text, Char> {
  var all = Map<Text, Char>()
  for code in 0x3131..=0x3163 { all[keys_of(char(code))] = char(code) }
  for code in 0xac00..=0xd7a3 { all[keys_of(char(code))] = char(code) }
  all
}

// Returns what a text field shows after each key that it takes to type `text`.
pub fn screens(text: Str) -> List<Text> {
  var shown = List<Text>(), screen = ""
  for c in text.chars {
    for key in keys_of(c).chars {
      press(edit screen, key)
      shown.push(screen)
    }
  }

  shown
}

// A key joins the last character if it can. If it can't, a vowel takes that character's last
// consonant to start a syllable.
fn press(edit screen: Text, key: Char) {
  last = screen.pop() else return screen.push_char(key)
  if typed_by.get("{keys_of(last)}{key}") is some(longer) { return screen.push_char(longer) }

  var kept = keys_of(last)
  taken = kept.pop() else panic("every character takes a key")
  if key is 'ㅏ'..='ㅣ' and typed_by.get("{taken}{key}") is some(next) {
    screen.push_char(typed_by.get(kept) else panic("what's left was on the screen before"))
    screen.push_char(next)
  } else {
    screen.add("{last}{key}")
  }
}

test screens {
  "달걀"   => ["ㄷ", "다", "달", "닭", "달갸", "달걀"]
  "화 a"   => ["ㅎ", "호", "화", "화 ", "화 a"]
  "ㅁㅂㅅ" => ["ㅁ", "ㅁㅂ", "ㅁㅄ"]
}
