import random
import ./pattern
import ./reading
import /tests/support/plain
import /tests/support/samples
import /tests/support/typist

// The proof that results don't vanish is about the keys that `is_next` allows. These tests check
// that it allows every key of a simulated keyboard.
fn press(before: Str, after: Str) {
  spec earlier = pattern.codes_of(reading.units_of(before))
  spec later = pattern.codes_of(reading.units_of(after))
  tested claim earlier.size == 0 or later == earlier or is_next(earlier, later)
}

fn type_out(text: Str) {
  screens = typist.screens(text)
  for i in 1..screens.size { press(screens[i - 1], screens[i]) }
  expect screens.size >= text.char_count()
}

test "every key of any vowel, ending and next opening is one that the proof covers" {
  for vowel in 0..21 {
    type_out("{plain.char(0x314f + vowel)}{plain.char(0xac00 + 28 * vowel + 9)}")
  }

  for first in samples.every_char(Int('과'), Int('괗')).chars {
    for opening in 0..19 { type_out("{first}{plain.char(0xac00 + 588 * opening)}") }
  }

  type_out("가😀나")
  for first in typist.openings {
    for second in typist.openings { type_out("{first}{second}ㅏ") }
  }
}

test "every key of a random title is one that the proof covers" (seed: u32) {
  var rng = random.new(seed)
  type_out(Text.from_chars(List.filled_by(8, _ => match rng.below(5) {
    0 => [' ', 'S', '2', '鬼', '😀'][rng.below(5)]
    1 => plain.char(0x3131 + rng.below(51))
    else => plain.char(0xac00 + rng.below(11_172))
  })))
}
