// The groups, order and highlights of suggestions, by example and against the model.

import hangul { Index, split }
import random
import ./support/answers { added_singly, expect_model_suggestions, grouped, listed, suggested }
import ./support/model
import ./support/samples
import ./support/typist

test "the groups come best first, and each is in the order of adding" {
  titles: List<Text> = ["여신강림", "목욕의 신", "신의 탑", "신", "신과함께"]
  best: List<Text> = [
    `exact {신}`,
    `start {신}의 탑`,
    `start {신}과함께`,
    `word 목욕의 {신}`,
    `inside 여{신}강림`,
  ]
  expect suggested(titles, "신") == best
  expect suggested(titles, " 신 ") == best
  expect suggested(titles, "신", limit: 2) == best[..2]
  expect suggested(titles, "신", limit: 0) == []
  expect suggested(titles, "시")
    == [`start {신}의 탑`, `start {신}`, `start {신}과함께`, best[3], best[4]]
  expect suggested(titles, " ") == [] and suggested(titles, "") == [] and suggested([], "신") == []
  expect Index(titles).search("신").map(hit => hit.title) == [0, 1, 2, 3, 4]
}

test "every way of matching counts alike" {
  expect suggested(["통닭", "다른 그녀", "달걀 한 판", "닭강정", "닭"], "닭")
    == [`exact {닭}`, `start {다른 그}녀`, `start {달걀} 한 판`, `start {닭}강정`, `inside 통{닭}`]
  expect suggested(["살인자ㅇ난감 외전", "살인자ㅇ난감"], "살인장난감")
    == [`exact {살인자ㅇ난감}`, `start {살인자ㅇ난감} 외전`]
}

test "what counts is where each match starts, and not where a highlight does" {
  expect suggested(["바나나", "하나 나나"], "나나") == [`word 하{나 나나}`, `inside 바{나나}`]
}

test "a title that has each of the query's words comes after those that the search finds" {
  titles: List<Text> = ["유미의 세포들", "세포와 유미", "유미의 일기", "유미 세포"]
  for query in ["유미 세포", "  유미   세포 "] {
    expect suggested(titles, query)
      == [`exact {유미 세포}`, `apart {유미}의 {세포}들`, `apart {세포}와 {유미}`]
  }

  expect suggested(titles, "유미 세포", limit: 2)
    == [`exact {유미 세포}`, `apart {유미}의 {세포}들`]
  expect suggested(titles, "유미세포") == [`exact {유미 세포}`]
  expect suggested(titles, "유미 ㅅ")
    == [`start {유미 세}포`, `apart {유미}의 {세}포들`, `apart {세}포와 {유미}`]
  expect suggested(titles, "ㅅㅍ ㅇㅁ")
    == [`apart {유미}의 {세포}들`, `apart {세포}와 {유미}`, `apart {유미} {세포}`]
}

test "a word matches by its keys too, and with its case folded" {
  expect suggested(["살인자ㅇ난감 외전", "살인자ㅇ난감"], "외전 장난")
    == [`apart 살인{자ㅇ난}감 {외전}`]
  expect suggested(["Re:제로", "다시\u{200b}제로", " 제로 게임"], "제로 re")
    == [`apart {Re}:{제로}`]
}

test "letters that weren't put together only find a title that has a loose letter" {
  titles: List<Text> = ["신의 탑", "신의 탑 ㅋ"]
  expect listed(titles, "ㅅㅣㄴ의") == [`{신의} 탑 ㅋ`]
  expect suggested(titles, "탑 ㅅㅣㄴ") == [`apart {신}의 {탑} ㅋ`]
}

test "a space doesn't finish the syllable before it" {
  expect suggested(["간", "가나"], "간 ") == [`exact {간}`, `start {가나}`]
}

// An exact title takes the same keys, and the search has to find it too.
test grouped {
  " 신의  탑 ", "신의탑" => `exact  {신의  탑} `
  "신의 탑", "ㅅㅇㅌ"    => `start {신의 탑}`
  "간", "가ㄴ"           => `exact {간}`
  "아ㅋㅋ", "앜ㅋ"       => `exact {아ㅋㅋ}`
  "ㄱㅏ", "가"           => `exact {ㄱㅏ}`
  "가", "ㄱㅏ"           => none
  "닭", "달"             => `start {닭}`
  "나나", "나"           => `start {나나}`
}

// Words may match in any order, inside the title's words, and in places that overlap.
test grouped {
  "화산귀환", "귀환 홧"     => `apart {화산귀환}`
  "화산귀환", "산귀 화산"   => `apart {화산귀}환`
  "화산귀환", "산 산"       => `apart 화{산}귀환`
  "화산귀환", "산 화산귀환" => `apart {화산귀환}`
  "화산귀환", "화산 마교"   => none
  "화산귀환", "귀환,화산"   => none
  "화산귀환", "귀 ㅎ 산"    => `apart {화산귀환}`
  "윤의 셈", "유 세"        => `apart {윤}의 {셈}`
  "가나 외전", "외전 ㄱㅏ"  => none
}

test "each word has to be in the same title" {
  expect suggested(["화산", "귀환", "화산"], "귀환 화산") == []
}

// Matches that start inside what a reader sees as one character. NOTES.md explains these.
test grouped {
  "ㄳ", "ㅅ"              => `inside {ㄳ}`
  "아 ㄳ", "ㅅ"           => `inside 아 {ㄳ}`
  "아 ㄳ", "ㄱ"           => `word 아 {ㄳ}`
  "👨‍👩‍👧", "👩"              => `inside {👨‍👩‍👧}`
  "e \u{301}e", "\u{301}" => "word e\{ \u{301}}e"
}

test "a title with the query's keys in another order isn't exact" {
  expect suggested(["생미", "ba", "ㄱㄴ", "미생 ", "ab", "ㄴㄱ"], "미생") == [`exact {미생} `]
  expect suggested(["ba", "ab", "AB"], "ab") == [`exact {ab}`, `exact {AB}`]
  expect suggested(["ba", "ab", "AB"], "ab", limit: 1) == [`exact {ab}`]
}

test "the best titles come first, however late they were added" {
  set_time_limit(120s)
  [inside, start, exact] =
    each(["재미생활", "미생물", "미생"], [split("재미생활"), split("미생물"), split("미생")])
  titles = List.filled(100_000, "{inside}") + List.filled(100_000, "{start}") + [exact]
  index = if each(false, true) { added_singly(titles) } else { Index(titles) }
  expect index.suggest("미생", limit: 2).map(best => (best.title, best.group))
    == [(200_000, :exact), (100_000, :start)]
  expect index.suggest("ㅁㅅ", limit: 2).map(best => (best.title, best.group))
    == [(100_000, :start), (100_001, :start)]
}

test "suggestions agree with the model of keystrokes" (seed: u32) {
  var rng = random.new(seed)
  titles = samples.close_titles(edit rng, 20)
  index = Index(titles)
  for _ in 0..3 {
    expect_model_suggestions(index, titles, samples.close_text(edit rng, 3))
  }

  for screen in typist.screens(titles[0]).first_items(8) {
    expect_model_suggestions(index, titles, screen)
  }
}

test "suggestions for words out of order agree with the model" (seed: u32) {
  var rng = random.new(seed)
  titles = samples.close_titles(edit rng, 20)
  index = Index(titles)
  var words = model.words_of("{titles[0]} {titles[1]}")
  rng.shuffle(edit words)
  for screen in typist.screens(words.join(" ")).first_items(12) {
    expect_model_suggestions(index, titles, screen)
  }
}

test "words are found wherever they are in a block, even in a title that's longer than one" {
  for offset in 0..130 {
    (filler, letter) = ("x".repeat(offset), ["", "ㅋ"][offset % 2])
    titles: List<Text> = ["{filler}탑", "신{filler}", "탑{filler}{letter} 신의{filler}", "탑"]
    expect suggested(titles, "신의 탑") == ["apart \{탑}{filler}{letter} \{신의}{filler}"]
    expect suggested(titles, "탑 신 x").size == Int(offset > 0)
    expect suggested(titles, "신{filler}")[0] == "exact \{신{filler}}"
  }
}
