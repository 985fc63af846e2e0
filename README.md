# hangul
Splits Korean syllables into their letters and joins them again, and searches titles for a query that's still being typed. On the way to 달걀 a text field shows ㄷ, 다, 달, 닭 and 달갸, and each of those finds it. It can also suggest the best titles first, from any of their words.

Add the package with `stet add PATH/TO/THIS/FOLDER korean/hangul`, and then:

```stet
import korean/hangul

fn main() {
  letters = hangul.split("한글 2")
  Console.print("{letters.char_count()} {hangul.join(letters)}")  // 8 한글 2

  titles: List<Text> = ["신의 탑", "달걀 한 판", "닭강정"]
  index = hangul.Index(titles)
  for hit in index.search("닭", limit: 20) {
    title = titles[hit.title]
    for span in hit.spans { Console.print("{title}: {title[span.start..span.end]}") }
  }
  // 달걀 한 판: 달걀
  // 닭강정: 닭
}
```

| Call | What it does |
|-|-|
| `split(text)` | Replaces each syllable with its two or three letters, as Unicode's NFD does, and leaves all else alone. |
| `join(text)` | Undoes that, as NFC does. It doesn't join a keyboard's letters, such as ㄱ and ㅏ. |
| `Index(titles)`, `index.add(title)` | Prepares titles for searching. They may be composed or split. |
| `index.search(query, limit: n)` | Returns a `Hit` for each title that matches, in the order that they were added, so add the most popular first. The limit is optional. |
| `index.suggest(query, limit: n)` | Returns a `Suggestion` for each title, with the best first. The limit is optional. |

A hit has the title's position, and `spans` to highlight. Those are byte offsets into the title as you gave it, in order and apart. A suggestion has those too, and its `group`.

To try the demo, run `stet run demo/main.stet`, or with your own queries `stet run demo/main.stet -- 화산구 ㅅㅇㅌ`.

## What matches
A query may match anywhere in a title. Spaces and the case of A to Z don't count, and these invisible characters count as spaces: U+00AD, U+061C, U+200B, U+200C, U+200E, U+200F, U+202A to U+202E, U+2060, U+2066 to U+2069, U+2800, U+3164, U+FEFF and U+FFA0.

| In the query | Matches | Example |
|-|-|-|
| The last character | Any that more keys would turn it into | 고 finds 곰 and 과, and 달 finds 닭 |
| The last syllable's ending | That ending, or consonants by themselves, whatever follows | 홧ㄱ finds 화산귀환, and 닭 finds 달걀 and 다른 그녀 |
| A last consonant | Also the ending of the syllable before it | 가ㄴ finds 간 and 가나 |
| A consonant by itself | Any syllable that it opens, or itself | ㅅㅇㅌ and 신ㅇㅌ find 신의 탑 |
| Any other syllable | Only itself | 간다 doesn't find 가나다 |

In a title that has a loose letter (ㄱ to ㅣ) anywhere, a query also matches by its keys: wherever the keys that type the title, from the start of one of its characters, begin with the keys that type the query. So 장난 finds 살인자ㅇ난감, and 안녀유 finds 안녕ㅠㅠ. The match covers each character that those keys reach.

### Punctuation
A reader may leave out any or all of a title's marks, with every way of matching. So dp finds D.P 개의 날, ㅇㄴㅇㅁ finds 안녕, 엄마, and 11 finds 1.1.

- The marks are `. , : ; ! ? ' " - ~ ( ) [ ]`, the middle dot · and the brackets 〈〉《》「」『』. Other signs, such as + and &, have to be typed.
- In titles and queries alike, these other forms count as those marks. So `I’m` finds `I'm 스타`, and `요.` finds `잠깐만요…`, where it highlights the whole `…`.

  | Form | Counts as |
  |-|-|
  | The full-width forms of `. , : ; ! ? ' " - ~ ( ) [ ]` | Those marks |
  | The curly quotes ‘’ and “” | `'` and `"` |
  | … | Three dots |
  | U+2013 and U+2014 | `-` |
  | U+223C and U+301C | `~` |
  | U+30FB and U+318D | The middle dot |
  | 【】 | `[]` |
  | `<>` | 〈〉 |

- **A mark that's typed has to be in the title at that place, in some form.** So `요 공작님! 외` finds `잠깐만요… 공작님?! (외전)`, and `[` finds `[제로] 게임`, but `안녕. 엄마` doesn't find `안녕, 엄마`.
- A mark inside a match is highlighted with it. One before or after a match is highlighted only if it was typed.

## Suggestions
```stet
titles: List<Text> = ["유미의 세포들", "세포와 유미", "유미 세포"]
index = hangul.Index(titles)
for best in index.suggest("유미 세포", limit: 10) {
  title = titles[best.title]
  parts = best.spans.map(span => title[span.start..span.end])
  Console.print("{best.group.name}: {title} ({parts.join(", ")})")
}
// exact: 유미 세포 (유미 세포)
// apart: 유미의 세포들 (유미, 세포)
// apart: 세포와 유미 (세포, 유미)
```

A title comes once, in the first `Group` that it qualifies for. Within a group, titles are in the order that they were added. But in `:exact`, those with no marks but the ones that were typed come before the others, so 안녕 puts 안녕 before 안녕!.

| Group | When | Example |
|-|-|-|
| `:exact` | The search finds it, and the query's keys are just those of the whole title, apart from spaces, marks and case | 신 for 신 |
| `:start` | A match starts with nothing but spaces and marks before it | 신 for 신의 탑 |
| `:word` | A match starts right after a space, or after a space and marks | 신 for 목욕의 신 |
| `:inside` | The search finds it anywhere else | 신 for 여신강림 |
| `:apart` | The search doesn't find it, but each of the query's two or more words does, in any order and even if they overlap | 세포 유미 for 유미의 세포들 |

- Every way of matching counts alike, and it's where a match starts that counts, not where a merged highlight does.
- Spaces and the invisible characters divide words. Punctuation doesn't.
- The highlights are the search's own, and in `:apart` they cover every match of every word.
- A limit gives the first of the whole list, however late the best titles were added. So a title may drop off a limited list when it falls to a later group, or when an exact title pushes it off the end.

## Limits
- The keyboard is the two-set one (두벌식). The ten-key layouts of phones pass through other letters on the way to the one that's meant, so 기 doesn't find 가나.
- A title stays in the results if it's typed in full, or if it has no loose letters and is begun in full and finished by its openings. Other mixtures that the keyboard runs together may still lose it, such as a full syllable after openings (낳ㅈㅁ레 for 나 혼자만 레벨업), or openings in a title with loose letters (ㅇ뉴 for 안녕ㅠㅠ).
- A typed mark has to be in the title at that place, in some form. So a reader who misremembers one loses the title, though one who leaves it out doesn't.
- U+200D and U+FE0F, which are unseen parts of emoji, have to match. So `나❤너` doesn't find the same with a U+FE0F after its heart.
- A query whose letters weren't put together, such as ㅅㅣㄴ, only finds titles that have a loose letter.
- Titles that are split, or have marks or loose letters, take much more memory. The million in "Speed" take 120 MB. That becomes 240 MB if they're split, 210 MB with brackets around each, 340 MB with two tags on each, 300 MB with ㅋㅋ after each, and 760 MB if each is split and has both brackets and ㅋㅋ.
- A search by openings doesn't pass over archaic letters, so ㅎ finds ᄒᆞᆫ글 but ㅎㄱ doesn't.
- Titles aren't otherwise cleaned. An é that's one character doesn't match one that's two. What NFKC does to loose letters isn't undone, so in such a title ㅠㅠ isn't found, and a highlight of 가 in ㅋㅋ가 takes in ㅋㅋ.

## Speed
Splitting and joining work straight on UTF-8, 64 bytes at a time, and a short title is split by a table. An index files each place in a title under its character and under the openings of three in a row, so a search only checks the few places that could match. A query too short for that, such as ㄱ or 가, scans the titles instead. The places in titles with loose letters are also listed apart by their keys, and only those are compared that way.

Titles are filed without their marks, and those that have any are also kept with them. A query that has a mark is looked up without it, and the titles that are found are then compared with all of it. Vectors rule out most of those first.

These times are for a million titles (25 MB), a tenth of them with marks, on four cores of an Intel Xeon. To measure your own, run `stet build bench/load.stet -o tmp/load && tmp/load`. bench/main.stet times single calls.

| Job | Time | On one core |
|-|-|-|
| Split and join each title | 100 ms | The same |
| Split them as one text | 18 ms | 43 ms |
| Join that again | 14 ms | 39 ms |
| Index them, in 120 MB | 35 ms | 125 ms |
| 17,490 searches as readers type, for the first 20 hits | 51 ms, or 2.9 µs each | The same |
| 177 searches for all hits, and reading and freeing those 6.7 million | 185 ms | 325 ms |

- Long texts, `Index(titles)` and searches for a great many hits use all cores. `STET_CORES` limits that, and the answers are the same.
- If you have all the titles, pass them to `Index(titles)`. Adding a million one by one takes four times as long, and the last 30,000 or so are scanned in each search.
- A thousand titles with loose letters add about half a microsecond to a search, which `tmp/load loose` measures. The cost grows with their number.
- One of those searches in twenty has a mark. Those average about 20 µs and the slowest take 1.5 to 2 ms, where the others average 2 µs. They run on one core, even for all hits.
- Without AVX-512, splitting and joining each title and indexing take about a third longer.

For suggestions, an index also notes where words start, and lists the titles by a hash of their keys. That's 22 MB of its size, and makes indexing about a third slower, whether or not you ask for any. A suggestion runs on one core. It looks up the exact titles, and goes through the search's matches until `:start` has filled the limit. If there's still room after them all, it finds the query's rarest word, and compares those titles with the other words.

These are average times for the first 20 suggestions from a million titles, after each key that a thousand readers press. To measure your own, run `stet build bench/suggest.stet -o tmp/suggest && tmp/suggest`, and add `few` for the last column.

| Readers type | Titles of 40,000 words | Titles of only 47 words |
|-|-|-|
| A title, in order | 0.06 ms | 0.28 ms |
| Its words, out of order | 0.06 ms | 0.32 ms |
| Its openings | 0.02 ms | 0.02 ms |
| Its words' openings, out of order | 0.14 ms | 0.22 ms |
| The slowest of those queries | 4 ms, for 시둣 어뎀 솨아 애 | 5 ms, for 시점 돌아왔다 여신강림 닭ㄱ |

- These took up to twice as long when the machine was busy.
- The slowest typed query that was measured on those titles was made up to be slow, with many common words that few titles have all of. It's ㅇ ㄱ ㄷ ㅈ ㅅ ㄹ ㅎ ㄴ ㅁ ㅇㅇ ㅇㄱ ㄱㅇ 아 이 가, which takes 7 to 15 ms. Pasting 3,000 titles as one query takes 16 ms.
- In a million titles that all have the query and none of which starts with it, one took 9 ms. With loose letters in every title, the slowest that was measured took 24 ms.
- With no limit, the 757,000 suggestions for ㅇ take 125 ms.
- Each match costs the query's length, so 1,000 ㅋ in a title of 200,000 ㅋ takes 2 s, as it does in a search.

### Tags and runs of marks
A query with marks is slowest when most titles have its letters and its marks, and too few of them match to fill the page. These times are for the first 20 of a million titles, with some or all written as `[단행본] TITLE (완결)`. To measure your own, run test/tags.sh.

| Call | A tenth are tagged | All are |
|-|-|-|
| Suggest `완결` | 4 ms | 20 ms |
| Suggest `(완결)` | 6 ms | 32 ms |
| Suggest `[단행본] (` | 8 ms | 53 ms |
| Search for `[완결]`, which finds nothing | 6 ms | 36 ms |

- When the machine was idle, all of those took about a third less. Without AVX-512, the last three take about a quarter longer.
- Vectors don't rule out a title that has a loose letter, or over 64 characters apart from its spaces. With ㅋㅋ in each of a million tagged titles, those calls take 54, 260, 600 and 330 ms.

A run of marks costs its length and not the square of that, whether it's in a query, a title or both. On a million titles, a query of 100,000 `!` takes 4 ms. In a title with 100,000 dots, `.나` takes 0.5 ms. The slowest of the runs that test/runs.sh tries takes 40 to 70 ms, most of it for a word beside the run that every title has. A title's run is still read again for each letter before it that a match may start from, and for each different word of a query.

## What's proved, and what's tested
The claims are on `split` and `join` in hangul.stet, on `Index.search` in src/index.stet, and in proved.stet. To judge them, also read the terms that they use, which are mostly in src/forms.stet, src/keystrokes.stet, src/results.stet and src/proofs/segments.stet. Those for a query with marks are in src/proofs/marked.stet and src/proofs/skipping.stet.

**Proved about splitting and joining,** for every text, whether it takes the table, the vectors or all cores:
- `split` replaces each syllable with Unicode's letters for it, and `join` joins just the letters that Unicode composes.
- Splitting and joining restores composed text exactly.
- A character of another script comes through both unchanged and in its place.

**Proved about `search`,** for every index, whether it scans or looks up, on one core or on all:
- It returns every title that matches and none that doesn't, by the rules in "What matches". The hits come once each, in order and up to the limit.
- With no limit, a title that a query finds was also found after each key on the way to it, from the first that wasn't a space. That's on a two-set keyboard. That the finished query finds its title, typed in full or finished by its openings, is only tested.
- A title's highlights cover each of its matches, and nothing else. A hit has at least one, and they're in order and apart.
- A highlight never cuts a code point, or a modern syllable that the title has as separate letters. That's proved for titles of up to 64 bytes that have only composed syllables and printable ASCII. Any other title is checked as it's added, and a failure would panic.

Those proofs have two gaps:
- They start from the characters that were read from the query and stored for each title. Reading and storing them is only tested, and that's where spaces, case, a mark's form and a title's marks are dropped. A slip there could still lose a title, find a wrong one or highlight the wrong syllable.
- They don't cover `suggest`, whose answers are only tested.

**Proved about crashes:** no index, slice or sum in this package can fail, apart from the checks below and the count of titles, which stops at 2⁵⁶. Every loop in it ends, which test/caller.sh has the compiler confirm. Both hold for `suggest` too. They don't cover the `unicode`, `parallel` and `bitset` packages, running out of memory, or how long a call takes.

`stet add` only searches briefly, and so still reports 76 unproved guards. `must only panic explicitly` in proved.stet proves them from the claims, each time that this package is proved. It isn't in hangul.stet, where it would make each caller spend minutes proving it all again.

If your own program has that line, the example's `titles[hit.title]` and `title[span.start..span.end]` are rejected as unproved, after a minute or two of redoing this package's proofs. Use `get` and `slice` there, with `else panic("…")`.

**Checked at run time:**
- That a grapheme from the `unicode` package never ends inside a character or a modern syllable.
- That a stored title has an end, when indexing or a suggestion looks for it.
- That the vector code's output is valid UTF-8, and that the titles' total size fits a `Size`.

**Only tested:**
- All that `suggest` returns: its titles, groups, order and highlights. It's compared with the model that works in keystrokes, and with the search's own hits. A simulated keyboard checks that a title that's typed in full with its marks comes first, that only an exact title overtakes it, and that it stays while its words are typed in any order.
- Reading and storing: which characters a title or a query is read as, which span each gets, and that adding a title leaves the earlier ones as they were. That covers dropping spaces, invisible characters and marks, reading each form of a mark as one, noting which marks a title has, folding case, joining split titles, and keeping archaic letters, accents and emoji whole in a highlight. Searches are compared with a model that works in keystrokes, on every three kinds of character in a row and on generated text.
- That a reader may leave out any of a title's marks, since that rests on the reading. The model tries every way to leave them out, and a simulated keyboard types random titles with none, some and all of theirs, in any of their forms.
- That the proofs' rules are the real ones. Splitting and joining are compared with Unicode's normal forms, for every character. A simulated keyboard types every syllable, every ending before every opening, every pair of openings, every pair of loose letters, and random titles, in full and finished by their openings. Other tests check that its keys are among those that the proof covers.
- That an optimized build gives the same answers with real vectors and threads. test/large.sh checks a million titles, a thousand of them with loose letters and a tenth with marks.
- How long tags and runs of marks take. test/runs.sh allows each call 0.1 s. test/tags.sh allows each key of a tag four times as long as `완결`, to leave room for a busy machine.
- That a caller with no `must` line has none of these proofs to redo, in test/caller.sh.
