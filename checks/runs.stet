// Times queries and titles that have a run of 100,000 marks. It fails if a call takes over 0.1 s.
import hangul { Index, Span }
import random
import ./checking { check }

const run_size = 100_000
const page_size = 20
const max_time = 100ms

// A call that seems slow gets more tries, since the machine may have been busy.
const max_tries = 20

// Panics unless one of the tries is quick, and returns its time.
fn time(what: Str, call: fn() -> Size) -> Duration {
  var taken = 0s
  for _ in 0..max_tries {
    start = Clock.monotonic()
    _ = call()
    taken = Clock.monotonic() - start
    if taken < max_time { return taken }
    if taken > max_time * 10 { break }
  }

  Log.line("{what} took {taken}")
  panic("a call is too slow")
}

// Returns the longer of the times that the search and the suggestions take.
fn time_both(index: Index, query: Str) -> Duration {
  name = query.first_chars(8)
  max(
    time("the search for {name}", () => index.search(query, limit: page_size).size),
    time("the suggestions for {name}", () => index.suggest(query, limit: page_size).size),
  )
}

// Runs of one mark, of one that counts as three, of a few in turn, with spaces, and of any at
// random.
fn runs() -> List<Text> {
  var rng = random.new(1)
  marks = ".,:;!?'\"-~()[]<>·…“！【「』".char_list()
  mixed = Text.from_chars(List.filled_by(run_size, _ => marks[rng.below(marks.size)]))
  repeated = ["!", ".", "…", "！", "「", "?!", "([.])", "! "]
  repeated.map(part => part.repeat(run_size / part.trim().char_count())) + [mixed]
}

// A tenth of the titles have marks, and some of those have loose letters or nothing else.
fn time_queries(runs: [Text]) -> Duration {
  titles = List.filled_by(1_000_000, at => match at % 40 {
    0 => "웹툰 {at}!"
    10 => "웹툰ㅋ {at}!?.「([])"
    20 => "{at}{"…!".repeat(20)}"
    30 => "!?."
    else => "웹툰 {at}"
  })

  var index = Index(titles[..500_000]), slowest = 0s
  for title in titles[500_000..] { index.add(title) }
  for run in runs {
    for query in [run, "웹툰{run}", "{run}웹", "{run} 웹툰"] {
      slowest = max(slowest, time_both(index, query))
    }
  }

  slowest
}

// Each title is asked for the ends of its run, for much of it, and for marks that it has elsewhere.
fn time_titles(runs: [Text]) -> Duration {
  var slowest = 0s
  for run in runs {
    parts = [1, 2, 1000, run_size / 2, run_size].map(count => "{run.first_chars(count)}")
    queries = parts.flat_map(part => [
      part,
      "{part}나",
      "가{part}",
      "{part}다",
      "나 {part}",
      "{part}》",
      "》나",
    ])
    for title in ["가{run}나", "{run}나》", "》ㅋ다 가 {run}나", run] {
      index = Index([title])
      slowest = max(slowest, time_both(index, title))
      for query in queries { slowest = max(slowest, time_both(index, query)) }
    }
  }

  slowest
}

fn main() {
  many = Index(List.filled_by(1_000_000, at => "웹툰 {at}{if at % 10 == 0 { "!" } else { "" }}"))
  shout = "!".repeat(run_size)
  Console.print("{time_both(many, shout).micros()} µs for a query of one mark")
  check(many.suggest(shout, limit: page_size).is_empty(), "the answer for a run")

  one = Index(["가{".".repeat(run_size)}나"])
  Console.print("{time_both(one, ".나").micros()} µs for a title of dots")
  lit: List<Span> = [Span { start: run_size + 2, end: run_size + 6 }]
  check(one.search(".나").map(hit => hit.spans) == [lit], "the search in a run")
  check(one.suggest(".나").map(best => best.spans) == [lit], "the suggestion in a run")

  Console.print("{time_queries(runs()).micros()} µs for the slowest query with a run")
  Console.print("{time_titles(runs()).micros()} µs for the slowest title with a run")
}
