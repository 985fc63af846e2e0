// Times the package on made-up titles, beside the general code in the package unicode.
import hangul
import random
import unicode
import extra/timing

// Words from real titles, so that letters and endings come up about as often as they really do.
const vocabulary = """
  나 혼자만 레벨업 신의 탑 전지적 독자 시점 화산귀환 유미의 세포들 마음의 소리 외모지상주의 여신강림
  재혼 황후 도깨비 언덕에 왜 왔니 닭강정 달빛 조각사 이태원 클라쓰 미생 치즈인더트랩 용사가 돌아왔다
  괴물 공작가의 계약 공녀 회귀한 천재 마법사 악녀는 두 번 산다 연애 혁명 광마회귀 스위트홈 시즌2 SSS급
  """

fn make_titles(count: Int) -> List<Text> {
  words = vocabulary.words().list()
  var rng = random.new(1)
  List.filled_by(count, _ => {
    List.filled_by(1 + rng.below(4), _ => "{words[rng.below(words.size)]}").join(" ")
  })
}

fn time_splitting(name: Str, texts: [Text]) {
  composed = timing.inputs_with_size(texts, "B", text => text.size)
  letters = timing.inputs_with_size(texts.map(text => hangul.split(text)), "B", text => text.size)
  report = timing.run(timing.Options { rounds: 10 }, (edit bench) => {
    bench.time("split", composed, text => hangul.split(text))
    bench.time("unicode.nfd", composed, text => unicode.nfd(text))
    bench.time("join", letters, text => hangul.join(text))
    bench.time("unicode.nfc", letters, text => unicode.nfc(text))
  })

  Console.print("{name}\n{report.text()}\n")
}

fn time_searching(titles: [Text]) {
  start = Clock.monotonic()
  index = hangul.Index(titles)
  Console.print("{titles.size.with_commas()} titles, indexed in {Clock.monotonic() - start}")

  queries: List<Text> = ["ㅇ", "닭", "화산구", "ㄴㅎㅈㅁ", "뷁"]
  cases = queries.map(query => (query, index.search(query).size, timing.inputs([query])))
  report = timing.run(timing.Options { rounds: 10 }, (edit bench) => {
    for (name, count, query) in cases {
      bench.time("all {count} for {name}", query, text => index.search(text))
      bench.time("first 20 for {name}", query, text => index.search(text, limit: 20))
    }
  })

  Console.print("{report.text()}\n")
}

fn main() {
  titles = make_titles(1_000_000)
  time_splitting("One title at a time", titles[..1000])
  time_splitting("10,000 titles as one text", [titles[..10_000].join("\n")])
  time_splitting("1,000,000 titles as one text", [titles.join("\n")])
  time_searching(titles[..100_000])
  time_searching(titles)
}
