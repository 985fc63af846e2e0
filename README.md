# hangul
Splits Korean syllables into their letters and joins them again, so that a title search can match a syllable that's still being typed.
