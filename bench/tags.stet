// Times queries with a tag's marks, for the first 20 of a million titles. A tenth of those are
// tagged, and then all of them. It fails if a query takes much longer than the tag's word does.
import hangul { Index }
import ./catalog { Author }

const title_count = 1_000_000
const page_size = 20
const rounds = 9

// The owner asks for about three times. This leaves room for a busy machine.
const max_ratio = 4

type Call = search(Text) | suggest(Text)

const plain: Call = :suggest("완결")
const calls: List<Call> = [:suggest("(완결)"), :suggest("[단행본] ("), :search("[완결]")]

fn time(index: Index, call: Call) -> Duration {
  start = Clock.monotonic()
  _ = match call {
    :search(query) => index.search(query, limit: page_size).size
    :suggest(query) => index.suggest(query, limit: page_size).size
  }

  Clock.monotonic() - start
}

// The two calls take turns, and each counts with its best time.
fn is_quick(index: Index, call: Call) -> Bool {
  var best = 1h, best_plain = 1h
  for _ in 0..rounds {
    best_plain = min(best_plain, time(index, plain))
    best = min(best, time(index, call))
  }

  Console.print("  {call}: {best.micros()} µs, against {best_plain.micros()} µs")
  best <= best_plain * max_ratio
}

fn main() -> u8 {
  var author = Author(false), slow_count = 0
  titles = List.filled_by(title_count, _ => author.title())
  for gap in [10, 1] {
    Console.print("One title in {gap} is tagged:")
    index = Index(List.filled_by(title_count, at => {
      if at % gap == 0 { "[단행본] {titles[at]} (완결)" } else { titles[at] }
    }))

    slow_count += calls.count(call => not is_quick(index, call))
  }

  Console.print("{slow_count} were too slow")
  if slow_count == 0 { 0 } else { 1 }
}
