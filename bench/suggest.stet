// Times the first 20 suggestions from a million titles, after each key that a thousand readers
// press. With the argument `few`, the titles are made of only 47 words, so that none is rare. With
// `loose`, one title in a thousand has loose letters. Any other argument is a query to time.
import hangul
import random
import ./catalog { Author }

const title_count = 1_000_000
const reader_count = 1000
const page_size = 20
const rounds = 3

table Habit             | label: Str {
  in_order              | "in order"
  by_openings           | "by openings"
  out_of_order          | "out of order"
  openings_out_of_order | "openings out of order"
}

fn screens(title: Str, habit: Habit, edit rng: random.Rng) -> List<Text> {
  words = catalog.shuffled(title, edit rng)
  match habit {
    :in_order => catalog.typed_in_full(title)
    :by_openings => catalog.typed_by_openings(title)
    :out_of_order => catalog.typed_in_full(words.join(" "))
    :openings_out_of_order => catalog.typed_in_full(words.map(word => openings_of(word)).join(" "))
  }
}

fn openings_of(word: Str) -> Text {
  catalog.typed_by_openings(word).last() else panic("a word isn't blank")
}

// Each query counts with its best time. A round goes through them all, so that a query doesn't find
// its own titles in the cache.
fn report(name: Str, index: hangul.Index, queries: [Text]) {
  var times = List.filled(queries.size, 1h), count = 0
  for _ in 0..rounds {
    for number, query in queries {
      start = Clock.monotonic()
      count += index.suggest(query, limit: page_size).size
      times[number] = min(times[number], Clock.monotonic() - start)
    }
  }

  slowest = times.find_max_by(time => time) else panic("there's a query")
  average = times.sum(time => time.micros()) / times.size
  Console.print("{name}: {queries.size} queries, {count / rounds} suggestions, {average} µs each")
  Console.print("  at most {times[slowest].micros()} µs, for {queries[slowest]}")
}

fn main() {
  args = Env.args().map(arg => "{arg}")
  var author = Author(false), rng = random.new(2)
  var titles = if args.has("few") {
    catalog.of_few_words(title_count)
  } else {
    List.filled_by(title_count, _ => author.title())
  }

  // One reader in ten wants a title that isn't there.
  wanted = List.filled_by(reader_count, _ => {
    if rng.below(10) == 0 { author.title() } else { titles[rng.below(titles.size)] }
  })

  if args.has("loose") { catalog.add_loose_letters(edit titles, 1000) }
  index = hangul.Index(titles)
  queries = args.filter(arg => arg != "few" and arg != "loose")
  for query in queries { report(query, index, [query]) }
  if not queries.is_empty() { return }

  for habit in Habit.all {
    report(habit.label, index, wanted.flat_map(title => screens(title, habit, edit rng)))
  }
}
