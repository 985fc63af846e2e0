// Asks an index for its answers, and shows them as text or compares them with the model's.

import hangul { Index, Span, join, split }
import ./model

pub fn index_of(titles: [Text], is_split: Bool) -> Index {
  Index(titles.map(title => if is_split { split(title) } else { title }))
}

pub fn added_singly(titles: [Text]) -> Index {
  var index = Index()
  for title in titles { index.add(title) }
  index
}

// Returns the titles that a search finds, with braces around their highlights.
pub fn listed(titles: [Text], query: Str, limit: Size? = none) -> List<Text> {
  shown(
    titles,
    index => index.search(query, limit),
    (all, hit) => { with_braces(all[hit.title], hit.spans) },
  )
}

// Returns the titles that are suggested in the same way, each after the name of its group.
pub fn suggested(titles: [Text], query: Str, limit: Size? = none) -> List<Text> {
  shown(
    titles,
    index => index.suggest(query, limit),
    (all, best) => {
      "{best.group.name} {with_braces(all[best.title], best.spans)}"
    },
  )
}

// These two are for an index of one title.
pub fn marked(title: Str, query: Str) -> Text? { listed([title], query).first() }

pub fn grouped(title: Str, query: Str) -> Text? { suggested([title], query).first() }

// Returns a line for each answer. It expects the same answers if the titles are added one by one,
// and the same lines if they're split.
fn shown<Answer: Equal + Owned>(
  titles: [Text],
  ask: fn(Index) -> List<Answer>,
  show: fn([Text], Answer) -> Text,
) -> List<Text> {
  [lines, lines_in_parts] = [copy titles, titles.map(title => split(title))].map(all => {
    answers = ask(Index(all))
    expect ask(added_singly(all)) == answers
    answers.map(answer => show(all, answer))
  }) else panic("there are two")

  expect lines_in_parts == lines.map(line => split(line))
  lines
}

// A title may have square brackets of its own, but none in these tests has braces.
fn with_braces(title: Str, spans: [Span]) -> Text {
  var text: Text = title
  for span in reverse spans {
    text.insert(span.end, "}")
    text.insert(span.start, "\{")
  }

  text
}

pub fn expect_model_hits(index: Index, titles: [Text], query: Str) {
  hits = index.search(query)
  expect hits.map(hit => (hit.title, as_pairs(hit.spans))) == model.hits(titles, query)
  expect index.search(query, limit: 2) == hits.first_items(2)
}

pub fn expect_model_suggestions(index: Index, titles: [Text], query: Str) {
  all = index.suggest(query)
  expect all.map(best => (best.title, "{best.group.name}", as_pairs(best.spans)))
    == model.suggestions(titles, query)
  for limit in [0, 1, 2, 3, 5, 8] { expect index.suggest(query, limit) == all.first_items(limit) }
}

fn as_pairs(spans: [Span]) -> List<(Int, Int)> {
  spans.map(span => (Int(span.start), Int(span.end)))
}

// This doesn't use the model, or Unicode's graphemes, which the model shares with the package.
pub fn expect_whole_syllables(title: Str, spans: [Span]) {
  for span in spans {
    parts = [title[..span.start], title[span.start..span.end], title[span.end..]]
    expect parts.map(part => join(part)).join("") == join(title)
  }
}
