// The rules that must always hold of suggestions, as NOTES.md lists them. These tests don't use the
// model's groups, or its rules for what matches.

import hangul { Index, Suggestion }
import random
import ./support/answers { expect_whole_syllables, index_of }
import ./support/model { all_keys, bare_keys }
import ./support/samples
import ./support/typist { screens }

// Few, so that titles often begin alike or take the same keys. A keyboard can type each one.
const letters: List<Char> = "가각간갈갉고과나난라사ㄱㄳㄴㅅㅏㅗaA![…😀".char_list()

fn some_titles(edit rng: random.Rng) -> List<Text> {
  words = List.filled_by(2 + rng.below(6), _ => {
    Text.from_chars(List.filled_by(1 + rng.below(2), _ => letters[rng.below(letters.size)]))
  })

  List.filled_by(30, _ => {
    gap = [" ", " ", "", "\u{200b}"][rng.below(4)]
    List.filled_by(1 + rng.below(4), _ => words[rng.below(words.size)]).join(gap)
  })
}

// The titles that come before one that has to be there.
fn ahead_of(wanted: Int, all: [Suggestion]) -> List<Int> {
  place = all.find_where(each => each.title == wanted) else panic("title {wanted} isn't suggested")
  all[..place].map(each => each.title)
}

// Whether a title is just what has been typed, or is that with more marks when the wanted one
// isn't.
fn is_nearer(title: Str, wanted: Str, screen: Str) -> Bool {
  all_keys(title) == all_keys(screen)
    or bare_keys(title) == bare_keys(screen) and bare_keys(wanted) != bare_keys(screen)
}

test "only an exact title overtakes the one that's being typed, which ends up first" (
  seed: u32,
  is_split: Bool,
) {
  var rng = random.new(seed)
  titles = some_titles(edit rng)
  index = index_of(titles, is_split)
  wanted = rng.below(titles.size)
  for typed in [
    titles[wanted],
    model.words_of(titles[wanted]).join(""),
    samples.with_fewer_marks(edit rng, titles[wanted]),
    samples.with_other_forms(edit rng, titles[wanted]),
  ] {
    // Leaving out marks may leave a space at the front, or nothing to type.
    if model.words_of(typed).is_empty() { continue }

    var ahead = List.filled_by(titles.size, at => Int(at))
    for screen in screens(typed).filter(shown => not model.words_of(shown).is_empty()) {
      now = ahead_of(wanted, index.suggest(screen))
      expect now.all(other => ahead.has(other) or is_nearer(titles[other], titles[wanted], screen))
      ahead = now
    }

    expect ahead.all(other => bare_keys(titles[other]) == bare_keys(titles[wanted]))
    if all_keys(typed) == all_keys(titles[wanted]) {
      expect ahead.all(other => all_keys(titles[other]) == all_keys(titles[wanted]))
    }
  }
}

test "any title that's typed in full comes after only those with the same keys and marks" (
  seed: u32,
  is_split: Bool,
) {
  var rng = random.new(seed)
  fullest = some_titles(edit rng).first_items(2).map(title => "({title}.,!)")
  titles = List.filled_by(30, _ => samples.with_fewer_marks(edit rng, fullest[rng.below(2)]))
  index = index_of(titles, is_split)
  for wanted, title in titles {
    typed = screens(samples.with_other_forms(edit rng, title).trim()).last() else continue
    if model.words_of(typed).is_empty() { continue }

    ahead = ahead_of(wanted, index.suggest(typed))
    expect ahead.all(other => all_keys(titles[other]) == all_keys(title))
    expect ahead_of(wanted, index.suggest(typed, limit: ahead.size + 1)) == ahead
  }
}

test "a title stays suggested while any of its words are typed, in any order" (
  seed: u32,
  is_split: Bool,
) {
  var rng = random.new(seed)
  titles = some_titles(edit rng)
  index = index_of(titles, is_split)
  wanted = rng.below(titles.size)
  words = model.words_of(titles[wanted])
  typed = List.filled_by(1 + rng.below(5), _ => words[rng.below(words.size)]).join(" ")
  for screen in screens(typed) + screens(samples.with_fewer_marks(edit rng, typed).trim()) {
    expect index.suggest(screen).count(each => each.title == wanted) == 1
  }
}

test "the suggestions have every title that the search finds, with the search's highlights" (
  texts: List<Text>,
  seed: u32,
) {
  var rng = random.new(seed)
  titles = texts + samples.close_titles(edit rng, 10) + [samples.mixed_text(seed, 80)]
  index = Index(titles)
  for _ in 0..10 {
    chars = titles[rng.below(titles.size)].char_list()
    query = Text.from_chars(chars[rng.below(chars.size + 1)..].first_items(1 + rng.below(4)))
    found = index.suggest(query).filter(each => each.group != :apart).sorted_by(each => each.title)
    expect found.map(each => (each.title, each.spans))
      == index.search(query).map(hit => (hit.title, hit.spans))
  }
}

test "highlights of words are whole syllables, and just those that each word finds" (
  seed: u32,
  size: u8,
) {
  var rng = random.new(seed)
  title = samples.mixed_text(seed, size) + "가"
  (index, chars) = (Index([title]), title.char_list())
  for _ in 0..10 {
    words = List.filled_by(2 + rng.below(2), _ => "{chars[rng.below(chars.size)]}")
    for best in index.suggest(words.join(" ")).filter(each => each.group == :apart) {
      by_word = words.flat_map(word => index.search(word)).flat_map(hit => hit.spans)
      for byte in 0..title.size {
        expect best.spans.count(span => span.start <= byte <= span.end) <= 1
        expect best.spans.any(span => span.start <= byte < span.end)
          == by_word.any(span => span.start <= byte < span.end)
      }

      expect_whole_syllables(title, best.spans)
    }
  }
}
