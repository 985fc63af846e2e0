# Notes

## Rules that must always hold
1. If I split composed text and join it again, I get exactly my text back.
2. Whatever isn't Korean comes through splitting and joining unchanged.
3. A highlight covers whole syllables of the original title, and they're the ones that I matched.
4. The title that I'm typing never vanishes from the results between two keystrokes.
   - A title that I type in full on a two-set keyboard, with or without its spaces and any of its marks, is in the results after every key, whichever forms of those I type, and even if it has loose letters. That includes a mark that it begins with, and a title that's nothing but marks.
   - So is a title with no loose letters that I begin in full and finish by its openings. README.md gives the other mixtures as a limit.
5. I get every title that matches, and none that doesn't.
6. Among the suggestions, a title that I've typed in full, with its marks, comes first, or after only titles with the same keys and marks. While I type it, no title overtakes it, unless that one is exactly what I've typed so far.
   - A title that I've typed without some of its marks is still Exact, and so may overtake one that I haven't finished.
7. With no limit, the suggestions have every title that the search finds. A title stays among them after every key while I type any of its words in full, in any order, with spaces between.
   - With a limit, a title may drop off when it falls to a later group, or when an exact title pushes it off the end.

## Other rules
These are the rules that neither SPEC.md nor README.md gives.

### Joining
- Joining also puts an ending onto a composed syllable that has none. Text that has such a pair isn't composed, so it doesn't come back from splitting as it was.

### Matching
- A query that has only spaces and invisible characters matches nothing.
- A consonant with no syllable before it matches no ending. So 간 and 가ㄴ find 간, but ㄴ and ㄱㄴ don't.
- A doubled consonant is a letter of its own, so ㄱ doesn't find 까, and 박 doesn't find 밖.
- A pair such as ㄳ that stands by itself counts as its two consonants, since a keyboard runs them together. So ㅁㅄ finds 마법사, and a match by keys may start at either consonant.
- A typed mark finishes the syllable before it, but a space doesn't. So 고! doesn't find 곰! and 가,ㄴ doesn't find 간, but 간 still finds 가나 after a space is typed.
- Other signs and other scripts have to match exactly, with no folding of accents or of full-width forms. The full-width ＜ and ＞ are such signs, and not marks.
- A title whose only loose letters have been through NFKC isn't compared by its keys.
- A match may start inside an emoji, so 👩 finds a family, and 🇷🇺 finds 🇰🇷🇺🇸.

### Highlights
- Every match in a title is highlighted, with any spaces and invisible characters inside it, and those that overlap or touch are merged. If the title repeats a typed mark at either end of a match, only the nearer one is part of it, so 가! highlights one ! of 가!!.
- A highlight takes in the whole of what a reader sees as one character, such as a syllable with archaic letters, a letter with its accents, or a joined emoji. It leaves out a U+200C at the end of that, as it would a space.

### Suggestions
- For a query of nothing but marks, a title that it finds is Exact if that has nothing but marks too.
- A match that starts inside an emoji, or at the ㅅ of a lone ㄳ, doesn't start a title or a word, though its highlight may. So 👩 suggests 👨‍👩‍👧 as Inside.
- A space divides words even if an accent is drawn on it. The accent then starts the next word.
- For Apart, each word of a query is searched for by itself, as if it were still being typed. So 유 세 suggests 윤의 셈. A word that's typed twice counts as two words, and one match does for both.
