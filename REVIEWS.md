# Reviews

## 2027-01-09, at 086eee0: no bug found

### What I tried
All of it went through an optimized build of a caller that isn't committed.
- 590,000 searches and suggestions, with and without limits, against a Python model that I wrote for this review. Titles, order, groups and highlights all agreed. The indexes had 40 to 70,000 titles, with many ties, composed and split, given at once, added one by one or both. They had marks, loose and archaic letters, invisible characters, accents, emoji, NUL and blank titles.
- Rules 4, 6 and 7 of NOTES.md after each of 627,000 keys of a simulated two-set keyboard, with all, some and none of a title's marks. None was broken.
- Splitting and joining against Python's normal forms: every character, 20,000 mixtures of the codes at the edges of each range, and texts of several MB, on one, three and four cores. All agreed.
- Single titles of 100,000 or more flags, accents, joined emoji, openings or spaces. A million titles that were blank, all the same or only marks. Very long queries. Nothing panicked, and only 4 and 5 below were slow.
- README's two examples, in a project that adds the package. They print what it says.
- A bad index and an endless loop, each put into `suggest` in a scratch copy. proved.stet caught the first, and test/caller.sh the second.

### For the owner to decide
I saw each of these, and any could hurt a reader or a host. I don't count them as bugs: 4 takes input that no reader types, and the others follow the rules as they're written.
1. **A mark that looks right but isn't the title's loses the title,** in suggestions too. `잠깐만요... 공작님` doesn't find `잠깐만요… 공작님`, which vanishes at the first dot. `I’m` doesn't find `I'm 스타`, and `don't` doesn't find `Don’t 터치`, though a phone may choose the quote for the reader. `안녕 엄마!` doesn't find `안녕, 엄마`. Should a reader who misremembers a mark do worse than one who leaves it out?
2. **Punctuation that isn't on the list has to be typed.** `안녕엄마` and `안녕! 엄마` don't find `안녕！ 엄마`. `사랑해` doesn't find `사랑～해`, `너나` doesn't find `너ㆍ나` or `너・나`, `나너` doesn't find `나 – 너`, and `외전봄` doesn't find `【외전】 봄` or `<외전> 봄`. Does the catalog have these?
3. **A title that's typed letter for letter needn't come first.** With the titles `안녕!`, `안녕?`, `(안녕)` and `안녕`, the query `안녕` makes all four Exact, and puts `안녕` last. `11` puts `1.1` before `11`. This is NOTES.md's open question.
4. **A long run of marks in a query makes `suggest` slow,** which README doesn't mention. The titles are `웹툰 0` to `웹툰 999999`, with `!` after every tenth, and the limit is 20. A query of 1,000 `!` takes 0.13 s, 10,000 take 1.1 s and 100,000 take 11 s, to suggest nothing. `search` takes about 10 ms for each, and `suggest` takes 5 ms for 100,000 ㅋ. README's slowest query with marks takes 120 ms. This matters if strangers can send queries of any length.
5. **One title with a long run of marks slows other people's queries,** as README says. With the title 가, 100,000 dots and 나, the query `.나` took 30 s, and with 10,000 dots 0.3 s. README gives 10 s and 0.1 s. This matters if authors can give titles of any length.
6. **Characters that look the same may not match.** `나❤너` doesn't find `나❤️너`, whose heart has an unseen U+FE0F after it. `café` doesn't find `Café 라떼` if that has been through NFD.

The other limits in README, on ten-key layouts, mixtures with openings, archaic letters and NFKC, behave as it says. The owner settled those in an earlier ticket.

## 2027-01-09, at 26eb9c1: no bug found

### What I tried
The code is as it was in the review above, so I looked at other builds, at the programs that would call it, and at other kinds of catalog. None of the callers is committed.
- 24,000 searches, suggestions, splits and joins in six builds: optimized, `--no-avx512`, `--dev`, `--min`, JavaScript and Wasm. The indexes had up to 160,000 titles, and were asked between adds and after being copied, with limits from 0 to 2⁵⁶. The builds agreed on every answer. Node 22 crashed in the largest Wasm run, but gave the same answers with its own `--no-turbo-fast-api-calls`.
- Every Unicode character between two syllables, composed and split. Each title was Exact for its own text, with all of it highlighted. Just the listed marks, the spaces and the listed invisible characters were passed over, and only the last two divided words.
- 16 jobs on four cores that shared an index of 400,000 titles, while they also indexed, split and joined. Then 114 calls that a limit on time or memory stopped partway. No answer changed.
- Projects that add the package: a page, a release whose index is a constant, and a caller's own tests with 40,000 titles. All worked.
- Times and memory for a million titles that were all split, all tagged, all with loose letters, half in Latin letters, or numbered episodes. That found 1 and 2 below.

### For the owner to decide
I don't count these as bugs, since no answer breaks a rule and no query in 1 takes a second.
1. **A typed mark that many titles have makes `suggest` about ten times as slow as before the punctuation ticket,** which asked for about the same speed. These are queries that a reader would type. The titles are the million of bench/catalog.stet, with a tenth or all of them written as `[단행본] TITLE (완결)`, and the limit is 20. "Before" is c1883b6.

   | Call | A tenth, before | A tenth, now | All, before | All, now |
   |-|-|-|-|-|
   | Suggest `(완결)` | 1.9 ms | 22 ms | 12 ms | 200 ms |
   | Suggest `[단행본] (` | At most 2.1 ms | 38 ms | At most 20 ms | 340 ms |
   | Search for `[완결]`, which finds nothing | 1 µs | 20 ms | 1 µs | 190 ms |
   | Suggest after each key, for 40 tagged titles with their words shuffled | 0.14 ms | 1.1 ms | 1.0 ms | 11 ms |

   The last row is an average, which the ticket for suggestions wanted under 1 ms. With the marks left out, it's 0.1 ms and 0.9 ms. README says that the slowest query with marks has them out of order, and gives 120 ms, but the first two here are in order. Does the catalog tag many of its titles?
2. **Some catalogs take two to seven times README's 114 MB,** which it doesn't mention. For a million titles of my own, indexing raised the process's peak by 105 MB. That became 210 MB with the titles split, 240 MB with each as `[TITLE] (외전)!`, 260 MB with ㅋㅋ after each, and 710 MB with each as `「TITLE」 ㅋㅋ` and split.
3. **An invisible character that isn't on the list still loses a title.** `나혼` doesn't find 나, U+202A, 혼자, and the query `나혼자` with U+202C after it finds nothing. The same goes for U+200C, U+200D, U+202D, U+2066, U+2069, U+2800 and U+FFA0. `신의 탑` between U+202A and U+202C is only Inside for `신의 탑`, and so comes after `신의 탑 외전`. Pasted text can have these. Should they count as spaces too?
4. **A query whose letters weren't put together only finds titles that have a loose letter.** `ㅅㅣㄴ의 탑` finds `신의 탑 ㅋ` but not `신의 탑`, though it takes the same keys. This matters if a reader's text field fails to compose the first syllable.
