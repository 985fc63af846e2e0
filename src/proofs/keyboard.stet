// Ties the keyboard's tables to those of `keystrokes`.

part of keyboard

proof fn has_the_same_start(closed: Int) {
  require keystrokes.has_ending(closed)

  spec open = keystrokes.shorter(closed)
  spec ending = ending_of(closed)
  claim forms.is_syllable(open)
    and opening_of(open) == opening_of(closed)
    and vowel_of(open) == vowel_of(closed)
  claim ending_of(open) == keystrokes.shorter_ending(ending)
  claim if keys_of_pair(endings[ending - 1]) is some((first, second)) {
    ending_of(open) > 0
      and first == endings[ending_of(open) - 1]
      and Int(second) == keystrokes.ending_key(closed)
  } else {
    ending_of(open) == 0 and Int(endings[ending - 1]) == keystrokes.ending_key(closed)
  }
}
