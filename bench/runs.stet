// Times queries and titles that have a run of 100,000 marks. It fails if a call takes over 0.1 s.
import hangul { Index, Span }

const run_size = 100_000
const page_size = 20
const max_time = 100ms

// A call that seems slow gets more tries, since the machine may have been busy.
const max_tries = 5

// Panics unless one of the tries is quick, and returns its time.
fn time(what: Str, call: fn() -> Size) -> Duration {
  var taken = 0s
  for _ in 0..max_tries {
    start = Clock.monotonic()
    _ = call()
    taken = Clock.monotonic() - start
    if taken < max_time { return taken }
    if taken > max_time * 10 { break }
  }

  Log.line("{what} took {taken}")
  panic("a call is too slow")
}

// Returns the longer of the times that the search and the suggestions take.
fn time_both(index: Index, query: Str) -> Duration {
  name = query.first_chars(8)
  max(
    time("the search for {name}", () => index.search(query, limit: page_size).size),
    time("the suggestions for {name}", () => index.suggest(query, limit: page_size).size),
  )
}

fn check(is_right: Bool, what: Str) {
  if not is_right { panic("{what} is wrong") }
}

fn main() {
  many = Index(List.filled_by(1_000_000, at => "웹툰 {at}{if at % 10 == 0 { "!" } else { "" }}"))
  shout = "!".repeat(run_size)
  Console.print("{time_both(many, shout).micros()} µs for a query of one mark")
  check(many.suggest(shout, limit: page_size).is_empty(), "the answer for a run")

  one = Index(["가{".".repeat(run_size)}나"])
  Console.print("{time_both(one, ".나").micros()} µs for a title of dots")
  lit: List<Span> = [Span { start: run_size + 2, end: run_size + 6 }]
  check(one.search(".나").map(hit => hit.spans) == [lit], "the search in a run")
  check(one.suggest(".나").map(best => best.spans) == [lit], "the suggestion in a run")
}
