// Splits Korean syllables into their letters and joins them again, and searches titles for a query
// that's still being typed.

pub module

import ./src/forms
import ./src/index
import ./src/joining
import ./src/ranking
import ./src/reading
import ./src/splitting

// Replaces each Hangul syllable with its opening consonant, its vowel and its ending, if it has
// one. The letters are Unicode's conjoining jamo, as in NFD. Everything else stays as it is.
pub fn split(text: Str) -> Text {
  claim utf8_chars(result) == forms.split(utf8_chars(text))

  splitting.split(text)
}

// Undoes `split`: replaces each opening consonant and vowel, and any ending after them, with their
// syllable, as NFC does. Everything else stays as it is, including a keyboard's letters such as ㄱ.
pub fn join(text: Str) -> Text {
  claim utf8_chars(result) == forms.join(utf8_chars(text))

  joining.join(text)
}

// The titles to search. Make one with `Index(titles)`, and call `search` or `suggest` after each
// keystroke.
pub type Index = index.Index

// A title that matched, by its position, with the spans to highlight in it.
pub type Hit = index.Hit

// A title that's suggested, by its position, with the spans to highlight in it and its group.
pub type Suggestion = ranking.Suggestion

// Why a title is suggested. The cases are in order, from the best.
pub type Group = ranking.Group

// A part of a title, in bytes of UTF-8, so `title[span.start..span.end]` is its text.
pub type Span = reading.Span
