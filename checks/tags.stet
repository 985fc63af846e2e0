// Times queries with a tag's marks, for the first 20 of a million titles. A tenth of those are
// tagged, and then all of them. It fails if a query takes much longer than the tag's word does.
import hangul { Index }
import /bench/catalog { Author }

const title_count = 1_000_000
const page_size = 20
const min_rounds = 3
const max_rounds = 20

// A query with marks should take at most about three times as long. This leaves room for a busy
// machine.
const max_ratio = 4

type Call = search(Text) | suggest(Text)

const plain: Call = :suggest("완결")

// What a reader sees while typing the tags: as they are, in the wrong brackets, in the wrong order,
// and with a mark on just one side.
fn calls() -> List<Call> {
  var screens = [
    "(완결)", "[완결]", "[단행본] (", "(단행본)", "완결)", ")완결", "단행본]",
  ].flat_map(text => catalog.typed_in_full(text))
  screens.retain(screen => screen.chars.any(c => c is '(' | ')' | '[' | ']'))
  Set.of(screens).keys().flat_map(screen => [Call.search(screen), Call.suggest(screen)])
}

fn time(index: Index, call: Call) -> Duration {
  start = Clock.monotonic()
  _ = match call {
    :search(query) => index.search(query, limit: page_size).size
    :suggest(query) => index.suggest(query, limit: page_size).size
  }

  Clock.monotonic() - start
}

// The two calls take turns, and each counts with its best time. One that seems slow gets more
// tries.
fn is_quick(index: Index, call: Call) -> Bool {
  var best = 1h, best_plain = 1h
  for round in 0..max_rounds {
    if round >= min_rounds and best <= best_plain * max_ratio { break }

    best_plain = min(best_plain, time(index, plain))
    best = min(best, time(index, call))
  }

  Console.print("  {call}: {best.micros()} µs, against {best_plain.micros()} µs")
  best <= best_plain * max_ratio
}

fn main() -> u8 {
  var author = Author(false), slow_count = 0
  titles = List.filled_by(title_count, _ => author.title())
  for gap in [10, 1] {
    Console.print("One title in {gap} is tagged:")
    index = Index(List.filled_by(title_count, at => {
      if at % gap == 0 { "[단행본] {titles[at]} (완결)" } else { titles[at] }
    }))

    slow_count += calls().count(call => not is_quick(index, call))
  }

  Console.print("{slow_count} were too slow")
  if slow_count == 0 { 0 } else { 1 }
}
