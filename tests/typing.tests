// A title never vanishes from the results of a search while it's typed, one key at a time.

import hangul { Index, split }
import random
import ./support/answers { index_of }
import ./support/plain { char }
import ./support/samples
import ./support/typist { screens }

// Types `text`, and returns the first screen that doesn't highlight the title's byte at `start`.
fn first_miss(index: Index, start: Int, text: Str) -> Text? {
  screens(text).first_where(screen => {
    not index.search(screen).any(hit => hit.spans.any(span => span.start <= start < span.end))
  })
}

test "no syllable vanishes while it's typed" {
  set_time_limit(120s)
  for c in samples.every_char(0xac00, 0xd7a3).chars {
    expect first_miss(Index(["{c}"]), 0, "{c}") is none
  }
}

test "no title vanishes between any ending and any opening" {
  for first in samples.every_char(Int('과'), Int('괗')).chars {
    for opening in 0..19 {
      title = "{first}{char(0xac00 + opening * 588 + 19 * 28 + 9)}"
      expect first_miss(Index([title]), 0, title) is none
    }
  }
}

test "no title vanishes while any two of its openings are typed" {
  for a, first in typist.openings {
    for b, second in typist.openings {
      title = "{char(0xac00 + a * 588 + 587)} {char(0xac00 + b * 588)}"
      expect first_miss(Index([title]), 0, first + second) is none
    }
  }
}

fn without_loose_letters(edit rng: random.Rng) -> List<Char> {
  List.filled_by(1 + rng.below(8), _ => match rng.below(6) {
    0 => [' ', 'S', '2', '!', '鬼', '😀'][rng.below(6)]
    1 | 2 => char(0xac00 + 28 * rng.below(399))
    else => char(0xac00 + rng.below(11_172))
  })
}

fn expect_found_from_any_character(chars: [Char], is_split: Bool) {
  title = Text.from_chars(chars)
  index = index_of([title], is_split)
  for at, c in chars {
    if c == ' ' { continue }
    skipped = Text.from_chars(chars[..at])
    start = if is_split { split(skipped).size } else { skipped.size }
    expect first_miss(index, start, Text.from_chars(chars[at..])) is none
    expect first_miss(index, start, Text.from_chars(chars[at..]).replace(" ", "")) is none
  }
}

test "no title vanishes while it's typed from any syllable on" (seed: u32, is_split: Bool) {
  var rng = random.new(seed)
  expect_found_from_any_character(without_loose_letters(edit rng), is_split)
}

test "no title vanishes if it's begun in full and finished by its openings" (
  seed: u32,
  is_split: Bool,
) {
  var rng = random.new(seed)
  chars = without_loose_letters(edit rng)
  title = Text.from_chars(chars)
  start = chars.find_where(c => c != ' ') else return
  index = index_of([title], is_split)
  for count in start..chars.size {
    typed = Text.from_chars(chars[start..count] + chars[count..].map(c => typist.first_key(c)))
    expect first_miss(index, start, typed) is none
    expect first_miss(index, start, typed.replace(" ", "")) is none
  }
}

test "no title vanishes while any two openings are typed after a syllable" {
  for first in ["가", "각", "간", "갈", "갑", "갉"] {
    for a, second in typist.openings {
      for b, third in typist.openings {
        title = "{first}{char(0xac00 + a * 588 + 587)}{char(0xac00 + b * 588)}하"
        expect first_miss(Index([title]), 0, "{first}{second}{third}ㅎ") is none
      }
    }
  }
}

test "no title with loose letters vanishes while it's typed from any character on" (
  seed: u32,
  is_split: Bool,
) {
  var rng = random.new(seed)
  var chars = without_loose_letters(edit rng)
  for _ in 0..=rng.below(6) {
    chars.insert(rng.below(chars.size + 1), char(0x3131 + rng.below(51)))
  }

  expect_found_from_any_character(chars, is_split)
}

test "no title vanishes while any two loose letters are typed between syllables" {
  set_time_limit(120s)
  letters = samples.every_char(0x3131, 0x3163)
  for first in letters.chars {
    for second in letters.chars {
      title = "갈{first}{second}가{first}하"
      expect first_miss(Index([title]), 0, title) is none
    }
  }
}
