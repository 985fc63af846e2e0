# Reviews

## 2027-01-09, at 086eee0: no bug found

### What I tried
All of it went through an optimized build of a caller that isn't committed.
- 590,000 searches and suggestions, with and without limits, against a Python model that I wrote for this review. Titles, order, groups and highlights all agreed. The indexes had 40 to 70,000 titles, with many ties, composed and split, given at once, added one by one or both. They had marks, loose and archaic letters, invisible characters, accents, emoji, NUL and blank titles.
- Rules 4, 6 and 7 of NOTES.md after each of 627,000 keys of a simulated two-set keyboard, with all, some and none of a title's marks. None was broken.
- Splitting and joining against Python's normal forms: every character, 20,000 mixtures of the codes at the edges of each range, and texts of several MB, on one, three and four cores. All agreed.
- Single titles of 100,000 or more flags, accents, joined emoji, openings or spaces. A million titles that were blank, all the same or only marks. Very long queries. Nothing panicked, and only 4 and 5 below were slow.
- README's two examples, in a project that adds the package. They print what it says.
- A bad index and an endless loop, each put into `suggest` in a scratch copy. proved.stet caught the first, and test/caller.sh the second.

### For the owner to decide
I saw each of these, and any could hurt a reader or a host. I don't count them as bugs: 4 takes input that no reader types, and the others follow the rules as they're written.
1. **A mark that looks right but isn't the title's loses the title,** in suggestions too. `잠깐만요... 공작님` doesn't find `잠깐만요… 공작님`, which vanishes at the first dot. `I’m` doesn't find `I'm 스타`, and `don't` doesn't find `Don’t 터치`, though a phone may choose the quote for the reader. `안녕 엄마!` doesn't find `안녕, 엄마`. Should a reader who misremembers a mark do worse than one who leaves it out?
2. **Punctuation that isn't on the list has to be typed.** `안녕엄마` and `안녕! 엄마` don't find `안녕！ 엄마`. `사랑해` doesn't find `사랑～해`, `너나` doesn't find `너ㆍ나` or `너・나`, `나너` doesn't find `나 – 너`, and `외전봄` doesn't find `【외전】 봄` or `<외전> 봄`. Does the catalog have these?
3. **A title that's typed letter for letter needn't come first.** With the titles `안녕!`, `안녕?`, `(안녕)` and `안녕`, the query `안녕` makes all four Exact, and puts `안녕` last. `11` puts `1.1` before `11`. This is NOTES.md's open question.
4. **A long run of marks in a query makes `suggest` slow,** which README doesn't mention. The titles are `웹툰 0` to `웹툰 999999`, with `!` after every tenth, and the limit is 20. A query of 1,000 `!` takes 0.13 s, 10,000 take 1.1 s and 100,000 take 11 s, to suggest nothing. `search` takes about 10 ms for each, and `suggest` takes 5 ms for 100,000 ㅋ. README's slowest query with marks takes 120 ms. This matters if strangers can send queries of any length.
5. **One title with a long run of marks slows other people's queries,** as README says. With the title 가, 100,000 dots and 나, the query `.나` took 30 s, and with 10,000 dots 0.3 s. README gives 10 s and 0.1 s. This matters if authors can give titles of any length.
6. **Characters that look the same may not match.** `나❤너` doesn't find `나❤️너`, whose heart has an unseen U+FE0F after it. `café` doesn't find `Café 라떼` if that has been through NFD.

The other limits in README, on ten-key layouts, mixtures with openings, archaic letters and NFKC, behave as it says. The owner settled those in an earlier ticket.
