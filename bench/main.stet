// Times the package on made-up titles, beside the general code in the package unicode.
import hangul
import unicode
import extra/timing
import ./catalog

fn time_splitting(name: Str, texts: [Text]) {
  composed = timing.inputs_with_size(texts, "B", text => text.size)
  letters = timing.inputs_with_size(texts.map(text => hangul.split(text)), "B", text => text.size)
  report = timing.run(timing.Options { rounds: 10 }, (edit bench) => {
    bench.time("split", composed, text => hangul.split(text))
    bench.time("unicode.nfd", composed, text => unicode.nfd(text))
    bench.time("join", letters, text => hangul.join(text))
    bench.time("unicode.nfc", letters, text => unicode.nfc(text))
  })

  Console.print("{name}\n{report.text()}\n")
}

fn time_searching(titles: [Text]) {
  start = Clock.monotonic()
  index = hangul.Index(titles)
  Console.print("{titles.size.with_commas()} titles, indexed in {Clock.monotonic() - start}")

  queries: List<Text> = ["ㅇ", "닭", "화산구", "ㄴㅎㅈㅁ", "뷁"]
  cases = queries.map(query => (query, index.search(query).size, timing.inputs([query])))
  report = timing.run(timing.Options { rounds: 10 }, (edit bench) => {
    for (name, count, query) in cases {
      bench.time("all {count} for {name}", query, text => index.search(text))
      bench.time("first 20 for {name}", query, text => index.search(text, limit: 20))
    }
  })

  Console.print("{report.text()}\n")
}

fn main() {
  titles = catalog.of_few_words(1_000_000)
  time_splitting("One title at a time", titles[..1000])
  time_splitting("10,000 titles as one text", [titles[..10_000].join("\n")])
  time_splitting("1,000,000 titles as one text", [titles.join("\n")])
  time_searching(titles[..100_000])
  time_searching(titles)
}
