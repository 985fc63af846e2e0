# hangul
This package searches Korean titles while a reader is still typing. On the way to 달걀, a search box shows ㄷ, 다, 달, 닭 and 달갸, and each of those finds the title. The package also splits syllables into their letters, and joins them again.

- Call `suggest` for the list under a search box. It puts the best titles first, and it also finds a title whose words were typed in another order.
- Call `search` when you want the titles that contain the query, in the order that you added them. It's quicker, and unlike `suggest` it has proofs behind its answers.

## Putting it behind a search box
In your project, run `stet add PATH/TO/THIS/FOLDER korean/hangul`. Then save this as src/main.stet, and run it with `stet run src/main.stet`.

```stet
import korean/hangul

// Returns a title with brackets around the parts that matched.
fn highlighted(title: Str, spans: [hangul.Span]) -> Text {
  var text = "", done = 0
  for span in spans {
    text.add("{title[done..span.start]}[{title[span.start..span.end]}]")
    done = span.end
  }

  text + title[done..]
}

// Call this each time that the text in the search box changes.
fn show_suggestions(index: hangul.Index, titles: [Text], typed: Str) {
  best = index.suggest(typed, limit: 10)
  shown = best.map(each => highlighted(titles[each.title], each.spans))
  Console.print("{typed}: {shown.join(", ")}")
}

fn main() {
  // Make the index once, with the most popular titles first.
  titles: List<Text> = ["통닭 가게", "신의 탑", "달걀 한 판", "닭강정"]
  index = hangul.Index(titles)
  for typed in ["닭", "달갸", "ㅅㅇㅌ", "판 달걀"] { show_suggestions(index, titles, typed) }

  for hit in index.search("닭") { Console.print(highlighted(titles[hit.title], hit.spans)) }
}
```

It prints this:

```text
닭: [달걀] 한 판, [닭]강정, 통[닭] 가게
달갸: [달걀] 한 판
ㅅㅇㅌ: [신의 탑]
판 달걀: [달걀] 한 [판]
통[닭] 가게
[달걀] 한 판
[닭]강정
```

The index doesn't keep the titles' text, so keep your own list. In each answer, `title` is a position in that list, and `spans` are the parts to highlight. They're byte offsets into the title as you gave it, and they're in order and don't touch.

| Call | What it does |
|-|-|
| `Index(titles)` | It prepares titles for searching. They may be composed or split. |
| `index.add(title)` | It adds one more title after the others. |
| `index.search(query, limit: n)` | It returns a `Hit` for each title that matches. The limit is optional. |
| `index.suggest(query, limit: n)` | It returns each `Suggestion`, which also has a `group`. The limit is optional. |
| `split(text)` | It replaces each syllable with its two or three letters (U+1100 to U+11FF), as Unicode's NFD does, and leaves all else alone. |
| `join(text)` | It undoes that, as NFC does. It doesn't join a keyboard's letters, such as ㄱ and ㅏ. |

To try your own queries on a few titles, run `stet run demo/main.stet -- 화산구 ㅅㅇㅌ` in this folder.

## What matches
A query may match anywhere in a title. Spaces and the case of A to Z don't count, and these invisible characters count as spaces: U+00AD, U+061C, U+200B, U+200C, U+200E, U+200F, U+202A to U+202E, U+2060, U+2066 to U+2069, U+2800, U+3164, U+FEFF and U+FFA0.

| In the query | Matches | Example |
|-|-|-|
| The last character | Any that more keys would turn it into | 고 finds 곰 and 과, and 달 finds 닭 |
| The last syllable's ending | That ending, or consonants by themselves, whatever follows | 홧ㄱ finds 화산귀환, 홧re: finds 화산 Re:귀환, and 닭 finds 달걀 and 다른 그녀 |
| A last consonant | Also the ending of the syllable before it | 가ㄴ finds 간 and 가나 |
| A consonant by itself | Any syllable that it opens, or itself | ㅅㅇㅌ and 신ㅇㅌ find 신의 탑 |
| Any other syllable | Only itself | 간다 doesn't find 가나다 |

A *loose letter* is a keyboard's letter (ㄱ to ㅣ) that stands by itself, as in 안녕ㅠㅠ. A keyboard runs it into its neighbors, so a title that has one anywhere is also compared key by key. A query then matches wherever the title's keys, from the start of one of its characters, begin with the query's keys. So 장난 finds 살인자ㅇ난감, and 안녀유 finds 안녕ㅠㅠ. The match covers each character that those keys reach.

### Punctuation
The *marks* are `. , : ; ! ? ' " - ~ ( ) [ ]`, the middle dot · and the brackets 〈〉《》「」『』. Other signs, such as + and &, have to be typed.

- A reader may leave out any or all of a title's marks, with every way of matching. So dp finds D.P 개의 날, and ㅇㄴㅇㅁ finds 안녕, 엄마.
- A mark that's typed has to be in the title at that place, in some form. So `[` finds `[제로] 게임`, but `안녕. 엄마` doesn't find `안녕, 엄마`.
- A mark inside a match is highlighted with it. One before or after a match is highlighted only if it was typed.

In titles and queries alike, these other forms count as those marks. So `I’m` finds `I'm 스타`, and `요.` finds `잠깐만요…`, where it highlights the whole `…`.

| Form | Counts as |
|-|-|
| The full-width forms of `. , : ; ! ? ' " - ~ ( ) [ ]` | Those marks |
| The curly quotes ‘’ and “” | `'` and `"` |
| … | Three dots |
| U+2013 and U+2014 | `-` |
| U+223C and U+301C | `~` |
| U+30FB and U+318D | The middle dot |
| 【】 | `[]` |
| `<>` | 〈〉 |

## The order of suggestions
A title comes once, in the first `Group` that it qualifies for. Within a group, titles are in the order that they were added. But in `:exact`, those with no marks but the ones that were typed come before the others, so 안녕 puts 안녕 before 안녕!.

| Group | When | Example |
|-|-|-|
| `:exact` | The search finds it, and the query's keys are just those of the whole title, apart from spaces, marks and case | 신 for 신 |
| `:start` | A match starts with nothing but spaces and marks before it | 신 for 신의 탑 |
| `:word` | A match starts right after a space, or after a space and marks | 신 for 목욕의 신 |
| `:inside` | The search finds it anywhere else | 신 for 여신강림 |
| `:apart` | The search doesn't find it, but each of the query's two or more words does, in any order and even if they overlap | 세포 유미 for 유미의 세포들 |

- Every way of matching counts alike. The group depends on where a match starts, and not on where a merged highlight does.
- Spaces and the invisible characters divide words. Punctuation doesn't.
- The highlights are the search's own, and in `:apart` they cover every match of every word.
- A limit gives the first of the whole list, however late the best titles were added. So a title may drop off a limited list when it falls to a later group, or when an exact title pushes it off the end.

NOTES.md has the rules that must always hold, and those for rarer cases.

## Limits
- The keyboard is the two-set one (두벌식). The ten-key layouts of phones pass through other letters on the way to the one that's meant, so 기 doesn't find 가나.
- A title stays in the results if it's typed in full, or if it has no loose letters and is begun in full and finished by its openings. Other mixtures that the keyboard runs together may still lose it, such as a full syllable after openings (낳ㅈㅁ레 for 나 혼자만 레벨업), or openings in a title with loose letters (ㅇ뉴 for 안녕ㅠㅠ).
- A typed mark has to be in the title at that place, in some form. So a reader who misremembers one loses the title, though one who leaves it out doesn't.
- U+200D and U+FE0F, which are unseen parts of emoji, have to match. So `나❤너` doesn't find the same with a U+FE0F after its heart.
- A query whose letters weren't put together, such as ㅅㅣㄴ, only finds titles that have a loose letter.
- A search by openings doesn't pass over archaic letters, so ㅎ finds ᄒᆞᆫ글 but ㅎㄱ doesn't.
- Titles aren't otherwise cleaned. An é that's one character doesn't match one that's two. What NFKC does to loose letters isn't undone, so in such a title ㅠㅠ isn't found, and a highlight of 가 in ㅋㅋ가 takes in ㅋㅋ.
- An index stops at 2⁵⁶ titles.

## Time and memory
These figures are for a million titles (25 MB), a tenth of them with marks, on four cores of an Intel Xeon. "Up to" is the slowest that was measured. A busy machine may take twice as long, and one without AVX-512 about a third longer.

| Job | Time | On one core |
|-|-|-|
| Index the titles | 35 ms | 125 ms |
| Search for the first 20 hits, on average | 3 µs | The same |
| The same, for a query with a mark | 20 µs, and up to 2 ms | The same |
| Search for all hits, about 38,000 on average | 1 ms | 2 ms |
| Suggest the best 20, on average | 0.02 to 0.14 ms, and up to 4 ms | The same |
| The same, if the titles share only 47 words | 0.02 to 0.32 ms, and up to 5 ms | The same |
| Split and join each title | 100 ms | The same |
| Split them as one text | 18 ms | 43 ms |
| Join that again | 14 ms | 39 ms |

Indexing, long texts and searches for a great many hits use all cores, unless `STET_CORES` limits that. Suggestions, and searches with marks, use one.

The index takes 120 MB. That becomes 240 MB if the titles are split, 210 MB with brackets around each, 340 MB with two tags on each, 300 MB with ㅋㅋ after each, and 760 MB if each is split and has both brackets and ㅋㅋ.

### The slow cases
- **Adding titles one by one** takes four times as long as `Index(titles)`, and each search then reads through the last 30,000 or so.
- **Suggesting with no limit** is slow for a short query. The 757,000 suggestions for ㅇ take 125 ms.
- **Common words** slow suggestions down. A query of fifteen short, common words takes 7 to 15 ms, and 3,000 titles pasted as one query take 16 ms. A word that every title has, but none starts with, takes 9 ms.
- **Loose letters** add about half a microsecond to a search for each thousand titles that have them. With some in every title, a suggestion took up to 24 ms.
- **A long query in a long title** costs its length for each match, so 1,000 ㅋ in a title of 200,000 ㅋ takes 2 s.
- **A run of 100,000 marks** takes 4 ms in a query and 0.5 ms in a title, and up to 70 ms beside a word that every title has. A title's run costs that again for each different word of the query, and for each letter before it that a match may start from.
- **A tag that many titles have** is slow to type, and slower still in titles that have a loose letter or over 64 characters apart from spaces. These times are for the first 20 answers, where a tagged title is `[단행본] TITLE (완결)`.

| Call | A tenth are tagged | All are | All are, and have ㅋㅋ |
|-|-|-|-|
| Suggest `완결` | 4 ms | 20 ms | 54 ms |
| Suggest `(완결)` | 6 ms | 32 ms | 260 ms |
| Suggest `[단행본] (` | 8 ms | 53 ms | 600 ms |
| Search for `[완결]`, which finds nothing | 6 ms | 36 ms | 330 ms |

To measure your own machine, run `stet build bench/load.stet -o tmp/load && tmp/load`, and the same for bench/suggest.stet. test/tags.sh and test/runs.sh time the tags and the runs.

## What's proved, and what's only tested
**These are proved about splitting and joining,** for every text:
- `split` replaces each syllable with Unicode's letters for it, and `join` joins just the letters that Unicode composes.
- Splitting and joining restores composed text exactly.
- A character of another script comes through both unchanged and in its place.

**These are proved about `search`,** for every index and on any number of cores:
- It returns every title that matches and none that doesn't. The hits come once each, in order and up to the limit.
- With no limit, a title that a query finds was also found after each key on the way to it, from the first that wasn't a space. That's on a two-set keyboard.
- A title's highlights cover each of its matches, and nothing else. A hit has at least one, and they're in order and don't touch.
- A highlight never cuts a code point, or a modern syllable that the title has as separate letters. That's proved for titles of up to 64 bytes that have only composed syllables and printable ASCII. Any other title is checked as it's added, and a failure would panic.

**This is proved about crashes,** in `suggest` too. No index, slice or sum in the package can fail, and every loop ends. It doesn't cover running out of memory, the count of titles passing its limit, or the `unicode`, `parallel` and `bitset` packages. Three more things are checked as the code runs, and would panic: that each stored title has an end, that split or joined text is valid UTF-8, and that the titles' total size fits a `Size`.

**These are the gaps in the proofs, and they're only tested:**
- **No answer of `suggest` is proved.** Its titles, groups, order and highlights are compared with a slow model, and with the search's own hits.
- **Reading and storing the text isn't proved.** The proofs start from the characters that were read from the query and stored for each title. That step drops spaces and case, reads each form of a mark as one, sets a title's marks aside so that a reader may leave them out, and notes where each character came from. A slip there could lose a title, find a wrong one or highlight the wrong syllable. Searches are compared with the model on generated text.
- **It isn't proved that a finished query finds its title,** whether that's typed in full or finished by its openings. A simulated keyboard types every syllable, and random titles with and without their marks.
- **The proofs' own rules could be wrong.** So splitting and joining are compared with Unicode's normal forms for every character, and the proofs' keys with the simulated keyboard's.
- **Speed isn't proved, and nor is the optimized build.** The scripts in test/ check its answers for a million titles, and time its tags and runs of marks.

The claims are on `split` and `join` in hangul.stet, on `Index.search` in src/index.stet, and in proved.stet. The terms that they use are mostly in src/forms.stet, src/keystrokes.stet, src/results.stet and src/marked_results.stet.

`stet add` reports 75 unproved guards, because it only searches briefly. This package's own proofs cover them all, and your program doesn't have to redo those. But if it says `must only panic explicitly`, it will reject the example's `titles[…]` and `title[…]`, so use `get` and `slice` there, with `else panic("…")`.
