// Splits Korean syllables into their letters and joins them again.

pub module

import ./src/joining
import ./src/splitting

// Replaces each Hangul syllable with its opening consonant, its vowel and its ending, if it has
// one. The letters are Unicode's conjoining jamo, as in NFD. Everything else stays as it is.
pub fn split(text: Str) -> Text { splitting.split(text) }

// Undoes `split`: replaces each opening consonant and vowel, and any ending after them, with their
// syllable, as NFC does. Everything else stays as it is, including a keyboard's letters such as ㄱ.
pub fn join(text: Str) -> Text { joining.join(text) }
