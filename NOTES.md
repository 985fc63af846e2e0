# Notes

## Open questions about the spec
- **Which letters does splitting give?** SPEC.md doesn't say. It gives Unicode's conjoining jamo (U+1100 to U+11FF), since a keyboard's letters (ㄱ, ㅏ) don't say whether a consonant opens or ends a syllable, and so couldn't be joined exactly.
- **May a consonant with no syllable before it match an ending?** SPEC.md says that a query's last consonant may match an ending. That's taken to mean the ending of the query's own last syllable, so 간 and 가ㄴ find 간, but ㄴ and ㄱㄴ don't. Otherwise a search by opening consonants would be full of titles that don't have those openings.
- **Do spaces and case count in a search?** SPEC.md is silent. Spaces don't, since people type ㄴㅎㅈㅁ for 나 혼자만, and nor does the case of A to Z.
- **Which keyboard?** The standard two-set one (두벌식) is assumed. The ten-key layouts of phones pass through other letters on the way to the one that's meant.

## Rules that must always hold
1. If I split composed text and join it again, I get exactly my text back.
2. Whatever isn't Korean comes through splitting and joining unchanged.
3. A highlight covers whole syllables of the original title, and they're the ones that I matched.
4. The title that I'm typing never vanishes from the results between two keystrokes.
5. I get every title that matches, and none that doesn't.
