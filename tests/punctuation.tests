// Searching and suggesting with marks, which a reader may leave out or type in any form.

import hangul { Index, join, split }
import random
import ./support/answers {
  expect_model_hits, expect_model_suggestions, grouped, index_of, listed, marked, suggested,
}
import ./support/model { without_marks }
import ./support/plain { char }
import ./support/samples
import ./support/typist { screens }

test "a title is found without its marks" {
  titles: List<Text> = ["D.P 개의 날", "Dr. 프로스트", "안녕, 엄마"]
  expect listed(titles, "dp") == [`{D.P} 개의 날`]
  expect listed(titles, "dr프") == [`{Dr. 프}로스트`]
  expect listed(titles, each("안녕엄마", "ㅇㄴㅇㅁ", "안녕, 엄마")) == [`{안녕, 엄마}`]
  expect listed(titles, "안녕") == [`{안녕}, 엄마`]
}

test "other signs have to be typed" {
  titles: List<Text> = ["1+1 로맨스", "1.1 패치"]
  expect listed(titles, "11") == [`{1.1} 패치`]
  expect listed(titles, "1+1") == [`{1+1} 로맨스`]
}

// Any or all of the marks may be left out, with every way of matching.
test marked {
  "나, 너, 우리!", "난"                        => `{나, 너}, 우리!`
  "나, 너, 우리!", "나넝"                      => `{나, 너, 우}리!`
  "나, 너, 우리!", "우리"                      => `나, 너, {우리}!`
  "나, 너, 우리!", "나우리"                    => none
  "나, 너, 우리!", "ㄴㄴ,ㅇ"                   => `{나, 너, 우}리!`
  "나, 너, 우리!", "난,"                       => `{나, 너,} 우리!`
  "잠깐만요… 공작님?! (외전)", "요공작님외"    => `잠깐만{요… 공작님?! (외}전)`
  "잠깐만요… 공작님?! (외전)", "요… 공작님외"  => `잠깐만{요… 공작님?! (외}전)`
  "잠깐만요… 공작님?! (외전)", "요 공작님! 외" => `잠깐만{요… 공작님?! (외}전)`
  "안녕~ㅠㅠ", "안녀유"                        => `{안녕~ㅠ}ㅠ`
  "안녕~ㅠㅠ!", "안녀유ㅠ!"                    => `{안녕~ㅠㅠ!}`
}

// A mark that's typed has to be there, and is highlighted.
test marked {
  "안녕, 엄마", "안녕. 엄마" => none
  "안녕, 엄마", "안,녕"      => none
  "안녕, 엄마", "안녕,,"     => none
  "안녕 엄마", "안녕,"       => none
  "잠깐만요…", "요...."      => none
  "곰!", "고!"               => none
  "간,", "가,ㄴ"             => none
  "[제로] 게임", "["         => `{[}제로] 게임`
  "[제로] 게임", "[제로]"    => `{[제로]} 게임`
  "[[가!!", "[가!"           => `[{[가!}!`
  "?!", "!"                  => `?{!}`
  "가!나?", "!?"             => none
}

test "hits for a query with marks come in order, up to the limit" {
  titles: List<Text> = ["가!", "가", "!가", "나 가! 가!", "가?!"]
  expect listed(titles, "가!") == [`{가!}`, `나 {가!} {가!}`, `{가?!}`]
  expect listed(titles, "가!", limit: 2) == [`{가!}`, `나 {가!} {가!}`]
  expect listed(titles, "!", limit: 2) == [`가{!}`, `{!}가`]
  expect listed(titles, each("가!", "!"), limit: 0) == []
  expect listed(["가!", "!나"], each("가!나", "!!")) == []
}

test "marks at the front don't keep a title out of Start or Word" {
  titles: List<Text> = ["Re:제로", "다시 「제로」부터", "[제로] 게임"]
  expect suggested(titles, "제로")
    == [`start [{제로}] 게임`, `word 다시 「{제로}」부터`, `inside Re:{제로}`]
  expect suggested(titles, "제로부") == [`word 다시 「{제로」부}터`]
}

test grouped {
  "D.P 개의 날", "dp 개"      => `start {D.P 개}의 날`
  "D.P 개의 날", "날 dp"      => `apart {D.P} 개의 {날}`
  "D.P 개의 날", "날 d.p"     => `apart {D.P} 개의 {날}`
  "D.P 개의 날", "날. dp"     => none
  "D.P 개의 날", "p"          => `inside D.{P} 개의 날`
  "“[제로] 게임”", "["        => `start “{[}제로] 게임”`
  "다시 (「제로」)", "제로」" => `word 다시 (「{제로」})`
  "가! 나다", "!나"           => `inside 가{! 나}다`
  "가 - 나", "나 -"           => `apart 가 {-} {나}`
  "가! 나?", "? !"            => `apart 가{!} 나{?}`
}

test "a better group takes the last place from a title that was found earlier" {
  titles: List<Text> = ["여신!", "목욕의 신!"]
  expect suggested(titles, "신!") == [`word 목욕의 {신!}`, `inside 여{신!}`]
  expect suggested(titles, "신!", limit: 1) == [`word 목욕의 {신!}`]
}

test "a word matches by its keys beside one that has marks" {
  titles: List<Text> = ["[단행본] 살인자ㅇ난감 (완결)", "살인자ㅇ난감 완결"]
  expect suggested(titles, "(완결) 장난") == [`apart [단행본] 살인{자ㅇ난}감 {(완결)}`]
  expect suggested(titles, "완결 장난")
    == [`apart [단행본] 살인{자ㅇ난}감 ({완결})`, `apart 살인{자ㅇ난}감 {완결}`]
}

test "a typed mark has to follow its own word, in a title that's exact or apart" {
  expect suggested(["안녕! 엄마", "안녕 엄마!", "안녕! 엄마!", "엄마! 안녕"], "안녕 엄마!")
    == [`exact {안녕 엄마!}`, `exact {안녕! 엄마!}`, `apart {엄마!} {안녕}`]
}

test "a title is exact with or without its marks, if the search finds it" {
  titles: List<Text> = ["안녕 엄마야", "안녕, 엄마!", "안녕 엄마", "?!", "!"]
  expect suggested(titles, "안녕엄마")
    == [`exact {안녕 엄마}`, `exact {안녕, 엄마}!`, `start {안녕 엄마}야`]
  expect suggested(titles, "안녕 엄마!") == [`exact {안녕, 엄마!}`]
  expect suggested(titles, "!") == [`exact {!}`, `exact ?{!}`, `inside 안녕, 엄마{!}`]
  expect suggested(titles, "?!", limit: 1) == [`exact {?!}`]
}

test "an exact title with no marks but those that were typed comes before the others" {
  titles: List<Text> = ["안녕!", "안녕?", "(안녕)", "안녕 엄마", "안녕"]
  expect suggested(titles, "안녕")
    == [`exact {안녕}`, `exact {안녕}!`, `exact {안녕}?`, `exact ({안녕})`, `start {안녕} 엄마`]
  expect suggested(titles, "안녕", limit: 1) == [`exact {안녕}`]

  others: List<Text> = ["1.1", "11", "안녕!!", "안녕!", "?!", "?"]
  expect suggested(others, "11") == [`exact {11}`, `exact {1.1}`]
  expect suggested(others, "안녕!") == [`exact {안녕!}`, `exact {안녕!}!`]
  expect suggested(others, "?") == [`exact {?}`, `exact {?}!`]
}

test "the title that was typed is first, after any number that have other marks" {
  set_time_limit(120s)
  var titles: List<Text> = List.filled(100_000, "안녕!")
  titles.push("안녕")
  expect suggested(titles, "안녕", limit: 1) == [`exact {안녕}`]
}

test "an ellipsis is three dots, and is highlighted whole" {
  titles: List<Text> = ["잠깐만요… 공작님", "잠깐만요... 공작님"]
  expect listed(titles, each(titles)) == [`{잠깐만요… 공작님}`, `{잠깐만요... 공작님}`]
  expect listed(titles, "요.") == [`잠깐만{요…} 공작님`, `잠깐만{요.}.. 공작님`]
  expect listed(titles, "요....") == []
}

test "an ellipsis counts as three marks in the order of exact titles" {
  titles: List<Text> = ["봄…", "봄..", "봄...", "봄."]
  expect suggested(titles, "봄..") == [`exact {봄..}`, `exact {봄…}`, `exact {봄..}.`]
  expect suggested(titles, "봄…") == [`exact {봄…}`, `exact {봄...}`]
}

test "full-width letters and angle brackets have to be typed as they are" {
  titles: List<Text> = ["Ｄ．Ｐ 개의 날", "D．P 개의 날", "\u{ff1c}외전\u{ff1e} 봄"]
  expect listed(titles, "dp") == [`{D．P} 개의 날`]
  expect listed(titles, "외전봄") == []
  expect listed(titles, "\u{ff1c}외") == ["\{\u{ff1c}외}전\u{ff1e} 봄"]
}

test "a mark may be left out, or typed in another form" {
  titles: List<Text> = ["I'm 스타", "Don’t 터치", "안녕！ 엄마"]
  expect listed(titles, "I’m") == [`{I'm} 스타`]
  expect listed(titles, "don't") == [`{Don’t} 터치`]
  expect listed(titles, each("안녕엄마", "안녕! 엄마")) == [`{안녕！ 엄마}`]
  expect listed(titles, "안녕? 엄마") == []
}

test "a title is exact whichever forms its marks have" {
  titles: List<Text> = ["사랑～해", "너ㆍ나", "나 – 너", "【외전】 봄", "<외전> 봄"]
  expect suggested(titles, "사랑해") == [`exact {사랑～해}`]
  expect suggested(titles, "너나") == [`exact {너ㆍ나}`]
  expect suggested(titles, "나너") == [`exact {나 – 너}`]
  expect suggested(titles, "외전봄") == [`exact 【{외전】 봄}`, `exact <{외전> 봄}`]
  expect suggested(titles, "[외") == [`start {【외}전】 봄`]
  expect suggested(["안녕!!", "안녕！"], "안녕!") == [`exact {안녕！}`, `exact {안녕!}!`]
}

// What must hold. These don't use the model's rules for what matches.

// A title that a keyboard can type, with many marks, and sometimes loose letters.
fn punctuated_title(edit rng: random.Rng) -> Text {
  is_loose = rng.below(3) == 0
  Text.from_chars(List.filled_by(1 + rng.below(12), _ => match rng.below(9) {
    0..=2 => model.marks[rng.below(model.marks.size)]
    3 => [' ', 'D', '1', '+', '!'][rng.below(5)]
    4 | 5 if is_loose => char(0x3131 + rng.below(51))
    6 => char(0xac00 + 28 * rng.below(399))
    else => char(0xac00 + rng.below(11_172))
  }))
}

test "a title stays while it's typed with none, some or all of its marks" (
  seed: u32,
  is_split: Bool,
) {
  var rng = random.new(seed)
  title = punctuated_title(edit rng)
  index = index_of([title], is_split)
  for typed in [without_marks(title), samples.with_fewer_marks(edit rng, title), title] {
    for screen in screens(typed.trim()) + screens(typed.replace(" ", "")) {
      expect index.search(screen).size == 1 and index.suggest(screen)[0].group != :inside
    }
  }
}

test "a title stays while it's typed with any forms of its marks, and ends up exact" (
  seed: u32,
  is_split: Bool,
) {
  var rng = random.new(seed)
  title = punctuated_title(edit rng) + each("", "...", "…")
  index = index_of([title], is_split)
  typed = screens(samples.with_other_forms(edit rng, title).trim())
  for screen in typed {
    expect index.search(screen).size == 1 and index.suggest(screen)[0].group != :inside
  }

  if typed.last() is some(all) { expect index.suggest(all)[0].group == :exact }
}

test "a mark finds each form of itself and no other mark" {
  titles = model.marks.map(mark => "가{mark}나")
  index = Index(titles)
  for forms in model.forms {
    for typed in forms.chars {
      found = index.search("가{typed}나").map(hit => "{model.marks[hit.title]}")
      expect found.join("") == if forms.starts_with(".") { "{forms}…" } else { forms }
    }
  }
}

test "a title that's typed in full is highlighted from its first letter to its last" (
  seed: u32,
  is_split: Bool,
) {
  var rng = random.new(seed)
  (front, back) = (each("", "「", "… ("), each("", "?!", "” ~"))
  body = "가{punctuated_title(edit rng)}힣"
  title = if is_split { split(front + body + back) } else { front + body + back }
  for typed in [without_marks(body), samples.with_fewer_marks(edit rng, body)] {
    spans = Index([title]).search(screens(typed).last() else "").flat_map(hit => hit.spans)
    expect spans.map(span => join(title[span.start..span.end])) == [body]
  }
}

test "a query with marks finds its match at either end of a title, of any size" {
  for count in 0..70 {
    filler = "힣".repeat(count)
    titles: List<Text> = [
      "{filler} (「가」,나)",
      "(「가」,나) {filler}",
      "{filler}(가나)",
      "(나) (가)",
    ]
    best = Index(titles).suggest("(가나)")
    expect best.map(each => each.title) == if count == 0 { [2, 0, 1] } else { [1, 0, 2] }
    for limit in [1, 2] {
      expect Index(titles).suggest("(가나)", limit) == best[..limit]
    }

    expect Index(titles).search("(가나)").size == 3
  }
}

test "runs of a few marks are searched and suggested as the model says" (seed: u32) {
  var rng = random.new(seed)
  titles = List.filled_by(5, _ => with_runs(edit rng, 30))
  index = Index(titles)
  for _ in 0..4 {
    query = with_runs(edit rng, 5)
    expect_model_hits(index, titles, query)
    expect_model_suggestions(index, titles, query)
  }
}

fn with_runs(edit rng: random.Rng, max_size: Int) -> Text {
  (chars, count) = ("..!!.!?… 가ㄴ난".char_list(), 2 + rng.below(11))
  Text.from_chars(List.filled_by(1 + rng.below(max_size), _ => chars[rng.below(count)]))
}

test "a long run of marks is passed over" {
  dots = ".".repeat(300)
  expect marked("{dots}가{dots}나{dots}", each("가나", "가.나")) == "{dots}\{가{dots}나}{dots}"
  expect marked("{dots}가{dots}", ".가.") == "{dots[1..]}\{.가.}{dots[1..]}"
}
