// Times a whole day's work on a million titles: splitting, joining, indexing, and a search after
// each key that a thousand readers press. It prints a checksum of the answers, and the times.
// With the argument `even`, every syllable is as common as every other. With `loose`, one title in
// a thousand has loose letters.
import hangul
import random
import ./catalog { Author }

const title_count = 1_000_000
const reader_count = 1000
const rounds = 5

data Search { query: Text, limit: Size? }

fn make_searches(edit author: Author, titles: [Text]) -> List<Search> {
  var rng = random.new(2), searches = List<Search>()
  for _ in 0..reader_count {
    title = if rng.below(10) == 0 { author.title() } else { titles[rng.below(titles.size)] }
    screens = if rng.below(4) == 0 {
      catalog.typed_by_openings(title)
    } else {
      catalog.typed_in_full(title)
    }

    for query in screens {
      searches.push(Search { query, limit: if rng.below(100) == 0 { none } else { 20 } })
    }
  }

  searches
}

// The best time for each part, and a checksum of all the answers.
type Results { times: Map<Text, Duration> = Map(), checksum: Int = 0 }

fn Results.time<T: Owned>(edit self, name: Str, work: fn() -> T) -> T {
  start = Clock.monotonic()
  answer = work()
  taken = Clock.monotonic() - start
  @times[name] = min(@times.get(name) else taken, taken)
  answer
}

fn Results.record(edit self, answer: Int) { @checksum = @checksum *% 31 +% answer }

fn search_all(index: hangul.Index, searches: [Search]) -> Int {
  var sum = 0
  for search in searches {
    for hit in index.search(search.query, limit: search.limit) {
      sum = sum *% 31 +% hit.title
      for span in hit.spans { sum = sum +% span.start *% 1000 +% span.end }
    }
  }

  sum
}

fn main() {
  var author = Author(Env.args().any(arg => arg == "even")), results = Results {}
  var titles = List.filled_by(title_count, _ => author.title())
  searches = make_searches(edit author, titles)
  if Env.args().any(arg => arg == "loose") { catalog.add_loose_letters(edit titles, 1000) }
  text = titles.join("\n")
  limited = searches.filter(search => search.limit is not none)
  unlimited = searches.filter(search => search.limit is none)

  for _ in 0..rounds {
    results.record(results.time("split and join each title", () => {
      titles.count(title => hangul.join(hangul.split(title)) == title)
    }))

    letters = results.time("split as one text", () => hangul.split(text))
    results.record(letters.size)
    results.record(Int(results.time("join as one text", () => hangul.join(letters)) == text))

    index = results.time("index", () => hangul.Index(titles))
    results.record(results.time("search for the first 20", () => search_all(index, limited)))
    results.record(results.time("search for all", () => search_all(index, unlimited)))
  }

  Console.print("{text.size} bytes, {limited.size} + {unlimited.size} searches, {results.checksum}")
  var total = 0s
  for name, taken in results.times {
    Console.print("{(taken.float_seconds() * 1000.0).to_fixed(1).pad_start(8)} ms  {name}")
    total += taken
  }

  Console.print("{total.ms()} ms in all")
}
