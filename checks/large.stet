// Runs a million titles through the built package. The other tests have no threads and no real
// vectors, and are too small for a full segment. Answers are compared with Unicode's normal form,
// and with searches and suggestions of indexes so small that they're scanned.
import hangul { Hit, Index, Suggestion }
import random
import unicode
import ./checking { check }
import /bench/catalog { Author }

const titles_per_scan = 2000
const loose_gap = 1009

fn scan(small: [Index], query: Str) -> List<Hit> {
  var hits = List<Hit>()
  for number, index in small {
    for hit in index.search(query) {
      hits.push(Hit { title: number * titles_per_scan + hit.title, spans: hit.spans })
    }
  }

  hits
}

fn scan_for_suggestions(small: [Index], titles: [Text], query: Str) -> List<Suggestion> {
  var all = List<Suggestion>()
  for number, index in small {
    for best in index.suggest(query) {
      all.push(Suggestion { ..best, title: number * titles_per_scan + best.title })
    }
  }

  all.sort_by_int(best => {
    is_as_typed = best.group == :exact and mark_count(titles[best.title]) == mark_count(query)
    if is_as_typed { -1 } else { Int(best.group) }
  })

  all
}

// These are all the marks that the catalog and the queries have. An ellipsis counts as three.
fn mark_count(text: Str) -> Int { ".:;!?~………".char_list().sum(mark => text.count("{mark}")) }

fn main() {
  var author = Author(false)
  var titles = List.filled_by(1_000_000, _ => author.title())
  catalog.add_loose_letters(edit titles, loose_gap)

  text = titles.join("\n")
  letters = hangul.split(text)
  check(letters == unicode.nfd(text), "splitting one text")
  check(hangul.join(letters) == text, "joining one text")
  check(titles.map(title => hangul.split(title)).join("\n") == letters, "splitting each title")
  check(letters.lines().map(line => hangul.join(line)) == titles, "joining each title")

  var index = Index(titles[..900_000])
  for title in titles[900_000..] { index.add(title) }
  small = titles.chunks(titles_per_scan).map(part => Index(part))
  var queries = List<Text>()
  for title in [titles[0], titles[450_000], titles[910_000], titles[999_999], author.title()] {
    queries.append(catalog.typed_in_full(title) + catalog.typed_by_openings(title))
  }

  // A keyboard runs the loose ㅇㅠ together, so only their keys find these titles.
  for at in 2 * loose_gap..titles.size by 99 * loose_gap {
    query = titles[at].replace("ㅇㅠ", "유")
    check(query != titles[at], "the choice of a title with loose letters")
    check(index.search(query).any(hit => hit.title == at), "the search by keys for {query}")
    queries.extend([query, query.first_chars(2)])
  }

  // A title with marks is found with them or without, whether it was filed or is still scanned.
  for from in [0, 500_000, 999_000] {
    at = from
      + (titles[from..].find_where(title => title.contains("Lv.99 ")) else panic("it's common"))
    bare = titles[at].replace(".", "")
    for query in [titles[at], bare] {
      check(index.search(query).any(hit => hit.title == at), "the search past marks for {query}")
    }

    queries.append(catalog.typed_in_full(titles[at]) + [bare])
  }

  queries.extend(["!", "…", ";", "ㅇ?", "~ㄱ", "아!", "re: ㅇ", "? ㅇ"])
  for query in queries + ["유"] {
    expected = scan(small, query)
    check(index.search(query) == expected, "the search for {query}")
    check(index.search(query, limit: 20) == expected.first_items(20), "the first page of {query}")
  }

  var rng = random.new(3)
  for title in [titles[1], titles[2 * loose_gap].replace("ㅇㅠ", "유"), titles[999_998]] {
    queries.append(catalog.typed_in_full(catalog.shuffled(title, edit rng).join(" ")))
  }

  for query in queries {
    expected = scan_for_suggestions(small, titles, query)
    check(index.suggest(query) == expected, "the suggestions for {query}")
    check(index.suggest(query, limit: 20) == expected.first_items(20), "the best 20 for {query}")
  }
}
