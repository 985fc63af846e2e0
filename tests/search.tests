// What a search finds and highlights, by example and against the model.

import hangul { Hit, Index, Span, split }
import random
import ./support/answers { expect_model_hits, expect_whole_syllables, listed, marked }
import ./support/plain { char }
import ./support/samples { close_text }
import ./support/typist { screens }

// A syllable that's still being typed.
test marked {
  "화산귀환", "ㅎ"     => `{화}산귀{환}`
  "화산귀환", "호"     => `{화}산귀{환}`
  "화산귀환", "화산구" => `{화산귀}환`
  "화산귀환", "호산"   => none
  "화산귀환", "화사귀" => none
  "화산귀환", "하"     => none
  "닭강정", "달"       => `{닭}강정`
  "밖", "박"           => none
  "ㅘ", "ㅗ"           => `{ㅘ}`
}

// The last consonant.
test marked {
  "간 가나", "간"   => `{간} {가나}`
  "간 가나", "가ㄴ" => `{간} {가나}`
  "달걀 닭", "닭"   => `{달걀} {닭}`
  "도깨비", "돆"    => `{도깨}비`
  "아ㅋㅋ", "앜"    => `{아ㅋ}ㅋ`
  "가나다", "간다"  => none
  "다리가", "닭"    => `{다리가}`
  "간", "ㄴ"        => none
  "간", "ㄱㄴ"      => none
}

// Opening consonants.
test marked {
  "나 혼자만 레벨업", "ㄴㅎㅈㅁ" => `{나 혼자만} 레벨업`
  "나 혼자만 레벨업", "ㄹ벨ㅇ"   => `나 혼자만 {레벨업}`
  "마법사", "ㅁㅄ"               => `{마법사}`
  "마법사", "ㅁㅅ"               => none
  "까치", "ㄱㅊ"                 => none
  "ㅋㅋㅋ", "ㅋㅋ"               => `{ㅋㅋㅋ}`
}

// A syllable and then openings, which the keyboard has run into its ending.
test marked {
  "화산귀환 2", "홧"             => `{화산}귀환 2`
  "화산귀환 2", "홧ㄱ"           => `{화산귀}환 2`
  "화산귀환 2", "홧ㄱㅎ2"        => `{화산귀환 2}`
  "화산귀환 2", "홧귀"           => none
  "화산 2부", "홧2ㅂ"            => `{화산 2부}`
  "화산 Re:귀환", "홧re:"        => `{화산 Re:}귀환`
  "나 혼자만 레벨업", "낳ㅈㅁ레" => none
  "황산귀환", "홧ㄱ"             => none
}

test "a double ending gives up its second consonant, or both" {
  titles: List<Text> = ["다른 그녀", "달걀 한 판", "닭강정"]
  expect listed(titles, "닭") == [`{다른 그}녀`, `{달걀} 한 판`, `{닭}강정`]
  expect listed(titles, "닭ㄴ") == [`{다른 그녀}`]
  expect listed(titles, "닭ㅎㅍ") == [`{달걀 한 판}`]
  expect listed(titles, "닭한") == []
}

test "only the last syllable gives up its ending" {
  titles: List<Text> = ["가나다", "간다"]
  expect listed(titles, "간ㄷ") == [`{가나다}`, `{간다}`]
  expect listed(titles, "간ㄷ", limit: 1) == [`{가나다}`]
  expect listed(titles, "간다") == [`{간다}`]
}

// Spaces and other scripts.
test marked {
  "신의 탑", " 신 의탑 " => `{신의 탑}`
  "신의 탑", " "         => none
  "SSS급 헌터", "ssㄱ"   => `S{SS급} 헌터`
  "鬼😀😁", "😁"         => `鬼😀{😁}`
  "cafe\u{301}", "e"     => "caf\{e\u{301}}"
}

test "a highlight covers all the letters of a syllable that the title has in parts" {
  expect marked(split("한글날"), "그") == split(`한{글}날`)
  expect marked(split("한글날"), "ㅎㄱ") == split(`{한글}날`)
  expect marked("한글날", split("한그")) == `{한글}날`
  expect marked("\u{1112}\u{119e}\u{11ab}글", "ㅎ") == "\{\u{1112}\u{119e}\u{11ab}}글"
  expect marked("하\u{11eb}글", "하") == "\{하\u{11eb}}글"
}

test "hits come in the order that titles were added, up to the limit" {
  var index = Index(["탑", "", "신의 탑", "미생"])
  index.add("탑과 탑")
  expect index.search("타").map(hit => hit.title) == [0, 2, 4]
  expect index.search("타", limit: 2).map(hit => hit.title) == [0, 2]
  expect index.search("타", limit: 0) == []

  both: List<Span> = [Span { start: 0, end: 3 }, Span { start: 7, end: 10 }]
  expect index.search("타", limit: 3).last() == Hit { title: 4, spans: both }
}

test "a match never runs from one title into the next" {
  index = Index(["가", "나"])
  expect index.search("가나") == [] and index.search("가 나") == [] and index.search("간") == []
  expect Index().search("가") == []
}

test "a match is found wherever it is in a block, even if it's longer than one" {
  long = "가나다".repeat(50)
  for offset in 0..130 {
    index = Index(["x".repeat(offset), long])
    expect index.search(long) == [Hit { title: 1, spans: [Span { start: 0, end: long.size }] }]
    expect index.search(long + "ㄱ") == []
  }
}

test "a match by keys is found wherever it is in a block, even if it's longer than one" {
  (long, typed) = ("자ㅇ나".repeat(50), "장나".repeat(50))
  for offset in 0..130 {
    index = Index(["ㅈ".repeat(offset), long])
    expect index.search(typed) == [Hit { title: 1, spans: [Span { start: 0, end: long.size }] }]
    expect index.search(typed + "ㅈ") == []
  }
}

// Titles with loose letters, which the keyboard has run together.
test marked {
  "살인자ㅇ난감", "살인장"     => `{살인자ㅇ}난감`
  "살인자ㅇ난감", "살인장ㄴ"   => `{살인자ㅇ난}감`
  "살인자ㅇ난감", "살인장나"   => `{살인자ㅇ난}감`
  "살인자ㅇ난감", "살인장난감" => `{살인자ㅇ난감}`
  "살인자ㅇ난감", "장난"       => `살인{자ㅇ난}감`
  "살인자ㅇ난감", "ㄴ"         => `살인자ㅇ{난}감`
  "살인자ㅇ난감", "ㅏ"         => none
  "안녕ㅠㅠ", "안녀유"         => `{안녕ㅠ}ㅠ`
  "안녕ㅠㅠ", "안녀유ㅠ"       => `{안녕ㅠㅠ}`
  "안녕ㅠㅠ", "ㅠㅠ"           => `안녕{ㅠㅠ}`
  "안녕ㅠㅠ", "유"             => none
  "아ㅋㅋ", "앜ㅋ"             => `{아ㅋㅋ}`
  "아ㅋㅋ", "아ㅋㅋ"           => `{아ㅋㅋ}`
  "ㅗㅏ", "ㅘ"                 => `{ㅗㅏ}`
}

// Keys only count in a title that has a loose letter, wherever that is.
test marked {
  "가나 ㅋ", "ㄱㅏ나"             => `{가나} ㅋ`
  "가나", "ㄱㅏ나"                => none
  "살인자\u{110b} 난감", "장난"   => none
  "자\u{110b} 난감 ㅋ", "장난"    => "\{자\u{110b} 난}감 ㅋ"
  "Re: 자 ㅇ 난 😀", "rE:장 난😀" => `{Re: 자 ㅇ 난 😀}`
  "살인자ㅇ난감", "살인장난감ㅇ"  => none
  "살인자ㅇ난감", "살인장난강"    => none
  "ㄳㅏ", "사"                    => `{ㄳㅏ}`
  "ㄱㄱㅏ", "까"                  => none
  "ㅜㅜㅜ", "ㅜㅜ"                => `{ㅜㅜㅜ}`
  "안녕ㅠㅠ", "ㅇ뉴"              => none
}

test "a match by keys never runs from one title into the next" {
  expect listed(["자ㅇ", "난ㅋ"], "장난") == [] and listed(["ㄱ", "ㅏ"], "가") == []
}

test "a title with loose letters comes once, in its place, and counts toward the limit" {
  titles: List<Text> = ["장난감 가게", "살인자ㅇ난감", "장난꾸러기"]
  expect listed(titles, "장난") == [`{장난}감 가게`, `살인{자ㅇ난}감`, `{장난}꾸러기`]
  expect listed(titles, "장난", limit: 2) == [`{장난}감 가게`, `살인{자ㅇ난}감`]
  expect listed(["장난 자ㅇ난 장난자ㅇ난"], "장난") == [`{장난} {자ㅇ난} {장난자ㅇ난}`]
}

test "a title with loose letters is found however it was added, and after 100,000 others" {
  set_time_limit(120s)
  composed: List<Text> = ["장난감 가게", "살인자ㅇ난감", "장난꾸러기"]
  titles = each(composed, composed.map(title => split(title)))
  others = List.filled_by(each(0, 100_000), number => "탑 {number}")
  expected = Index(titles).search("장난").map(hit => Hit { ..hit, title: others.size + hit.title })
  expect expected.size == 3

  var added = Index(others)
  for title in titles { added.add(title) }
  for index in [Index(others + titles), added] {
    expect index.search("장난") == expected and index.search("장난", limit: 2) == expected[..2]
  }
}

// Titles with characters that a Korean keyboard doesn't type. README.md and NOTES.md explain each.
test marked {
  "\u{1112}\u{119e}\u{11ab}글", "ㅎㄱ" => none
  "cafe\u{301}", "café"                => none
  "\u{1172}\u{1172}", "ㅠㅠ"           => none
  "\u{110f}\u{110f}가", "가"           => "\{\u{110f}\u{110f}가}"
  "🇰🇷🇺🇸", "🇷🇺"                         => `{🇰🇷🇺🇸}`
}

test "a search agrees with the model of keystrokes" (seed: u32) {
  var rng = random.new(seed)
  titles = List.filled_by(20, _ => close_text(edit rng, 12))
  index = Index(titles)
  for _ in 0..5 { expect_model_hits(index, titles, close_text(edit rng, 3)) }
  for screen in screens(titles[0]).first_items(6) { expect_model_hits(index, titles, screen) }
}

test "each letter, vowel and ending finds just what the model does" {
  set_time_limit(120s)
  letters = samples.every_char(0x3130, 0x3164)
  endings = samples.every_char(Int('가') - 1, Int('개'))
  vowels = Text.from_chars(List.filled_by(21, v => char(0xac00 + 28 * v)))
  pairs = List.filled_by(19, o => "가{char(0xac00 + 588 * o)}갈{char(0xac00 + 588 * o + 587)}")
  titles: List<Text> = [letters, endings, vowels, "곻괗굏궇귛긯", pairs.join("")]
  index = Index(titles)
  for c in (letters + endings + vowels).chars {
    for lead in ["", "가", "갈"] { expect_model_hits(index, titles, "{lead}{c}") }
  }
}

test "cutting a title at a highlight never breaks a syllable" (seed: u32, size: u8) {
  title = samples.mixed_text(seed, size)
  index = Index([title])
  for c in (title.first_chars(8) + "ㄱㅎ").chars {
    for hit in index.search("{c}") { expect_whole_syllables(title, hit.spans) }
  }
}
