# hangul
Splits Korean syllables into their letters and joins them again, and searches titles for a query that's still being typed. On the way to 달걀 a text field shows ㄷ, 다, 달, 닭 and 달갸, and each of those finds it.

Add the package with `stet add PATH/TO/THIS/FOLDER korean/hangul`, and then:

```stet
import korean/hangul

fn main() {
  letters = hangul.split("한글 2")
  Console.print("{letters.char_count()} {hangul.join(letters)}")  // 8 한글 2

  titles: List<Text> = ["신의 탑", "달걀 한 판", "닭강정"]
  index = hangul.Index(titles)
  for hit in index.search("닭", limit: 20) {
    title = titles[hit.title]
    for span in hit.spans { Console.print("{title}: {title[span.start..span.end]}") }
  }
  // 달걀 한 판: 달걀
  // 닭강정: 닭
}
```

| Call | What it does |
|-|-|
| `split(text)` | Replaces each syllable with its two or three letters, as Unicode's NFD does, and leaves all else alone. |
| `join(text)` | Undoes that, as NFC does. It doesn't join a keyboard's letters, such as ㄱ and ㅏ. |
| `Index(titles)`, `index.add(title)` | Prepares titles for searching. They may be composed or split. |
| `index.search(query, limit: n)` | Returns a `Hit` for each title that matches, in the order that they were added, so add the most popular first. The limit is optional. |

A hit has the title's position, and `spans` to highlight. Those are byte offsets into the title as you gave it, in order and apart.

To try the demo, run `stet run demo/main.stet`, or with your own queries `stet run demo/main.stet -- 화산구 ㅅㅇㅌ`.

## What matches
A query may match anywhere in a title. Spaces and the case of A to Z don't count.

| In the query | Matches | Example |
|-|-|-|
| The last syllable | Any that more keys would turn it into | 고 finds 곰 and 과, and 달 finds 닭 |
| The last consonant | That syllable's ending, or the next one's opening | 간 and 가ㄴ each find 간 and 가나 |
| A consonant by itself | Any syllable that it opens, or itself | ㅅㅇㅌ and 신ㅇㅌ find 신의 탑 |
| An earlier syllable | Only itself | 간다 doesn't find 가나다 |

## Speed
Splitting and joining work straight on UTF-8, 64 bytes at a time, and a short title is split by a table. An index files each place in a title under its character and under the openings of three in a row, so a search only checks the few places that could match. A query too short for that, such as ㄱ or 가, scans the titles instead.

These times are for a million titles (25 MB) on four cores of an Intel Xeon. To measure your own, run `stet build bench/load.stet -o tmp/load && tmp/load`. bench/main.stet times single calls.

| Job | Time | On one core |
|-|-|-|
| Split and join each title | 104 ms | The same |
| Split them as one text | 14 ms | 46 ms |
| Join that again | 12 ms | 47 ms |
| Index them, in 82 MB | 25 ms | 92 ms |
| 17,490 searches as readers type, for the first 20 hits | 32 ms, or 2 µs each | The same |
| 177 searches for all hits, and reading and freeing those 6.7 million | 180 ms | 350 ms |

- Long texts, `Index(titles)` and searches for a great many hits use all cores. `STET_CORES` limits that, and the answers are the same.
- If you have all the titles, pass them to `Index(titles)`. Adding a million one by one takes four times as long, and the last 30,000 or so are scanned in each search.
- Without AVX-512, splitting and joining each title and indexing take about a third longer.

## What's proved, and what's tested
**Proved:**
- The formula that takes a syllable's number apart and the one that puts it together undo each other.
- The arithmetic that the vector code does on one syllable's bytes of UTF-8 gives that syllable's opening, vowel and ending, and gives its bytes back from those.
- The shortcuts for testing whether a number or a three-byte character is a syllable, and whether a character is in a query's range, give the same answers as plain comparisons.
- Merging a title's highlights keeps them in order and apart, and neither loses a byte nor adds one. That they arrive in order is checked on every call.

**Only tested:**
- The rest of splitting and joining, and so the round trip of a whole text. It's compared with plain versions and with Unicode's normal forms, for every character, for the edge cases at every position in a block, and for a text that's cut into pieces.
- Which titles match, and that highlights cover whole syllables. Searches are compared with a model that works in keystrokes.
- That the index's lists miss no match. Looking up is compared with that model and with scanning, and test/large.sh compares it with scanning on a million titles.
- That results don't vanish. A simulated keyboard types every syllable, every ending before every opening, every pair of openings, and random titles.

**Checked at run time:** that the vector code's output is valid UTF-8, and any index or sum that the compiler couldn't prove safe.
