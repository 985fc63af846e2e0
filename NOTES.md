# Notes

## Open questions about the spec
None.

## Rules that must always hold
1. If I split composed text and join it again, I get exactly my text back.
2. Whatever isn't Korean comes through splitting and joining unchanged.
3. A highlight covers whole syllables of the original title, and they're the ones that I matched.
4. The title that I'm typing never vanishes from the results between two keystrokes.
   - A title that I type in full on a two-set keyboard, with or without its spaces and any of its marks, is in the results after every key, whichever forms of those I type, and even if it has loose letters. That includes a mark that it begins with, and a title that's nothing but marks.
   - So is a title with no loose letters that I begin in full and finish by its openings. README.md gives the other mixtures as a limit.
5. I get every title that matches, and none that doesn't.
6. Among the suggestions, a title that I've typed in full, with its marks, comes first, or after only titles with the same keys and marks. While I type it, no title overtakes it, unless that one is exactly what I've typed so far.
   - A title that I've typed without some of its marks is still Exact, and so may overtake one that I haven't finished.
7. With no limit, the suggestions have every title that the search finds. A title stays among them after every key while I type any of its words in full, in any order, with spaces between.
   - With a limit, a title may drop off when it falls to a later group, or when an exact title pushes it off the end.

## Other rules
- Splitting gives Unicode's conjoining jamo (U+1100 to U+11FF). A keyboard's letters don't say whether a consonant opens or ends a syllable, and so couldn't be joined exactly.
- A consonant with no syllable before it matches no ending. So 간 and 가ㄴ find 간, but ㄴ and ㄱㄴ don't.
- Spaces and the case of A to Z don't count in a search.
- A reader may leave out any of a title's marks, or type it in any of its forms. README.md lists them. The full-width ＜ and ＞ aren't among those, since the ticket doesn't name them.
- A mark that's typed has to be in the title at that place, in some form. If it were ignored, [제로] 게임 would vanish at its first key, or be overtaken at its second, against rules 4 and 6.
- A typed mark finishes the syllable before it, so 고! doesn't find 곰!, and 가,ㄴ doesn't find 간.
- Marks at the front of a title don't keep it out of Start, nor those at the front of a word out of Word. Marks don't divide words.
- For a query of nothing but marks, a title that it finds is Exact if that has nothing but marks too.
- The keyboard is the two-set one (두벌식).
- A search by openings doesn't pass over archaic letters.
- Titles aren't otherwise cleaned. A one-character é isn't a two-character one, and what NFKC does to loose letters isn't undone. So a title whose only loose letters have been through NFKC isn't compared by its keys.
- A query that has only spaces and invisible characters matches nothing.
- Whatever isn't a syllable may follow an ending that's read as consonants, including Latin letters and punctuation. So 홧re: finds 화산 Re:귀환.
- Every match in a title is highlighted, and those that overlap or touch are merged. A space, an invisible character or a mark inside a match is highlighted with it.
- A mark before or after a match is highlighted only if it was typed. If the title has it twice there, the nearer one is, so 가! highlights one ! of 가!!.
- A highlight takes in the whole of what a reader sees as one character, such as a syllable with archaic letters, a letter with its accents, or a joined emoji. It leaves out a U+200C at the end of that, as it would a space.
- A doubled consonant is a letter of its own, so ㄱ doesn't find 까, and 박 doesn't find 밖.
- A pair such as ㄳ that stands by itself counts as its two consonants, since a keyboard runs them together. So ㅁㅄ finds 마법사, and a match by keys may start at either consonant.
- A space doesn't finish a syllable, so 간 still finds 가나 after one is typed.
- Other signs and other scripts have to match exactly, with no folding of accents or of full-width forms.
- A match may start inside an emoji, so 👩 finds a family, and 🇷🇺 finds 🇰🇷🇺🇸.
- A match that starts inside an emoji, or at the ㅅ of a lone ㄳ, doesn't start a title or a word, though its highlight may. So 👩 suggests 👨‍👩‍👧 as Inside.
- A space divides words even if an accent is drawn on it. The accent then starts the next word.
- Each word of a query is unfinished when it's searched by itself, and not just the last. So 유 세 suggests 윤의 셈 as Apart.
- A word that's typed twice counts as two words, and one match does for both.
- Joining also puts an ending onto a composed syllable that has none, as NFC does. Text that has such a pair isn't composed, so it doesn't come back from splitting as it was.
