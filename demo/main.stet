// Searches a few webcomic titles for each argument. With no arguments, it shows what someone sees
// after each key as they type 달걀, and then tries some opening consonants.
import hangul

const titles: List<Text> = [
  "나 혼자만 레벨업", "신의 탑", "화산귀환", "닭강정", "달걀 한 판", "달빛 조각사", "다정한 마법사",
]

const sample_queries: List<Text> = ["ㄷ", "다", "달", "닭", "달갸", "달걀", "ㄴㅎㅈㅁ", "ㅁㅄ"]

fn with_brackets(title: Str, spans: [hangul.Span]) -> Text {
  var text = "", done = 0
  for span in spans {
    text.add("{title[done..span.start]}[{title[span.start..span.end]}]")
    done = span.end
  }

  text + title[done..]
}

fn print_matches(index: hangul.Index, query: Str) {
  found = index.search(query, limit: 10).map(hit => with_brackets(titles[hit.title], hit.spans))
  Console.print("{query}: {if found.is_empty() { "no titles" } else { found.join(", ") }}")
}

fn main() {
  index = hangul.Index(titles)
  queries = Env.args()
  if queries.is_empty() {
    for query in sample_queries { print_matches(index, query) }
  }

  for query in queries { print_matches(index, query) }
}
