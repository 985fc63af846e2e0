# Notes

## Open questions about the spec
- **Should a search by openings pass over an archaic syllable?** SPEC.md only has the syllables of Unicode's formula. ㅎ finds ᄒᆞᆫ글 but ㅎㄱ doesn't, since the archaic letters have to match too. Ignoring them would find it, but then a pasted ᄒᆞᆫ would list every title with a ㅎ.
- **Should titles be cleaned before they're compared?** SPEC.md is silent, so apart from joining, spaces and case they aren't.
  - An é or a が that's one character doesn't match one that's two, as in a title in NFD.
  - NFKC turns a keyboard's letters into conjoining ones. In such a title ㅠㅠ isn't found, and a highlight of 가 in ㅋㅋ가 takes in ㅋㅋ.
- **Which letters does splitting give?** SPEC.md doesn't say. It gives Unicode's conjoining jamo (U+1100 to U+11FF), since a keyboard's letters (ㄱ, ㅏ) don't say whether a consonant opens or ends a syllable, and so couldn't be joined exactly.
- **May a consonant with no syllable before it match an ending?** SPEC.md says that a query's last consonant may match an ending. That's taken to mean the ending of the query's own last syllable, so 간 and 가ㄴ find 간, but ㄴ and ㄱㄴ don't. Otherwise a search by opening consonants would be full of titles that don't have those openings.
- **Do spaces and case count in a search?** SPEC.md is silent. Spaces don't, since people type ㄴㅎㅈㅁ for 나 혼자만, and nor does the case of A to Z.
- **Which keyboard?** The standard two-set one (두벌식) is assumed. The ten-key layouts of phones pass through other letters on the way to the one that's meant.

## Rules that must always hold
1. If I split composed text and join it again, I get exactly my text back.
2. Whatever isn't Korean comes through splitting and joining unchanged.
3. A highlight covers whole syllables of the original title, and they're the ones that I matched.
4. The title that I'm typing never vanishes from the results between two keystrokes.
5. I get every title that matches, and none that doesn't.

## Other rules
- A blank query matches nothing.
- Every match in a title is highlighted, and those that overlap or touch are merged. A space inside a match is highlighted with it.
- A highlight takes in the whole of what a reader sees as one character, such as a syllable with archaic letters, a letter with its accents, or a joined emoji.
- A doubled consonant is a letter of its own, so ㄱ doesn't find 까, and 박 doesn't find 밖.
- A pair such as ㄳ that stands by itself counts as its two consonants, since a keyboard runs them together. So ㅁㅄ finds 마법사, and a match by keys may start at either consonant.
- A space doesn't finish a syllable, so 간 still finds 가나 after one is typed.
- Punctuation and other scripts have to match exactly, with no folding of accents or of full-width forms.
- A match may start inside an emoji, so 👩 finds a family, and 🇷🇺 finds 🇰🇷🇺🇸.
- Joining also puts an ending onto a composed syllable that has none, as NFC does. Text that has such a pair isn't composed, so it doesn't come back from splitting as it was.
