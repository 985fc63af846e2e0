import /tests/support/model
import /tests/support/samples

fn marked_of(texts: [Text]) -> Marked {
  var bare = Titles(keeps_marks: false)
  bare.extend(texts)
  Marked.of(texts, bare)
}

test "a title is kept if it has a mark, and for no other character" {
  chars = samples.every_char(0, 0x1_0100).char_list()
  all = marked_of(chars.map(c => "가{c}"))
  expect all.entries.map(entry => chars[entry.position]) == model.marks.sorted()
}

test "a mark is noticed wherever it is, in a title of any size" {
  for mark in model.marks {
    all = marked_of(List.filled_by(140, count => "{"a".repeat(count)}{mark}가"))
    expect all.kinds == List.filled(140, marks.kind_of(Int(marks.plain_form(mark))))
  }
}

test "a title is found by its position among all of them, and highlighted with its marks" {
  all = marked_of(["가", "가, 나!", "", "!"])
  query = pattern.parse("나!") else panic("it isn't blank")
  expect all.entry(0) is none and all.entry(2) is none
  expect all.entry(1).map(entry => all.highlights(entry, query)) == [Span { start: 5, end: 9 }]
  expect all.entry(3).map(entry => all.highlights(entry, query).size) == 0
}

test "each title's entry is found, wherever it is in a block of titles" (has_marks: List<Bool>) {
  texts: List<Text> = List.filled_by(200, at => {
    if has_marks.get(at % (has_marks.size + 1)) else true { "가!" } else { "가" }
  })

  all = marked_of(texts)
  for position in 0..texts.size + 70 {
    expect all.entry(position) == all.entries.first_where(entry => entry.position == position)
  }
}
