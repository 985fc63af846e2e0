import random
import /tests/support/answers { expect_model_hits, expect_model_suggestions }
import /tests/support/model
import /tests/support/samples
import /tests/support/typist

// An index that has postings however small it is. The titles after `together` are added one by one.
fn filed_index(all: [Text], together: Size, segment_count: Size) -> Index {
  var index = build(all[..together], segment_count, 0)
  for title in all[together..] { index.add_and_file(title, 40) }
  index
}

fn scanned_index(all: [Text]) -> Index { build(all, 1, Size.largest()) }

fn expect_same_hits(filed: Index, scanned: Index, query: Str) {
  expected = scanned.search(query)
  expect filed.search(query) == expected

  // Only a query with no marks is searched for on all cores.
  if pattern.parse(query)?.without_marks() is some(letters) {
    expect filed.search_together(letters, filed.plan(letters))
      == scanned.search_in_order(letters, none, none)
  }

  for limit in [0, 1, 3, 20] {
    expect filed.search(query, limit) == expected.first_items(limit)
  }
}

test "postings find what the model of keystrokes does" (seed: u32) {
  var rng = random.new(seed)
  all = List.filled_by(20, _ => samples.close_text(edit rng, 12))
  index = filed_index(all, rng.below(21), 1 + rng.below(3))
  for query in typist.screens(all[0]).first_items(8) + [samples.close_text(edit rng, 3)] {
    expect_model_hits(index, all, query)
  }
}

test "postings suggest what the model of keystrokes does" (seed: u32) {
  var rng = random.new(seed)
  all = samples.close_titles(edit rng, 30)
  index = filed_index(all, rng.below(31), 1 + rng.below(3))
  var words = model.words_of(all[1])
  rng.shuffle(edit words)
  for query in typist.screens(all[0]).first_items(6)
      + typist.screens(words.join(" ")).last_items(6) {
    expect_model_suggestions(index, all, query)
  }
}

test "postings find what a scan does" (seed: u32) {
  var rng = random.new(seed)
  words = List.filled_by(1 + rng.below(8), _ => {
    if rng.below(2) == 0 {
      samples.close_text(edit rng, 3)
    } else {
      samples.mixed_text(u32(rng.below(1 << 32)), 3)
    }
  })

  all = List.filled_by(100, _ => {
    List.filled_by(rng.below(5), _ => words[rng.below(words.size)]).join(" ")
  })

  (filed, scanned) = (filed_index(all, 80, 1 + rng.below(4)), scanned_index(all))
  for query in typist.screens(all[rng.below(all.size)]) { expect_same_hits(filed, scanned, query) }
}

test "a list of many batches has matches that overlap, and places too early to be one" {
  all: List<Text> = ["나".repeat(70), "가나".repeat(70), "", "간".repeat(70), "가나간"]
  (filed, scanned) = (filed_index(all, 5, 2), scanned_index(all))
  for query in ["간", "가나간", "나나난", "ㄴㄴㄴㄴ", "ㄱㄴㄱ", "다다나", "나".repeat(71)] {
    expect_same_hits(filed, scanned, query)
  }
}

test "matches by keys take their place among many that a lookup finds" {
  all: List<Text> = [
    "ㄱㅏ나".repeat(70),
    "가나".repeat(70),
    "가나ㄱㅏㄴㅏ간ㅏ".repeat(20),
    "간",
    "가ㄴㅏ",
  ]
  (filed, scanned) = (filed_index(all, 4, 2), scanned_index(all))
  for query in ["가", "간", "가나", "가나간", "나가", "ㄱㅏㄴ", "가나".repeat(70)] {
    expect_same_hits(filed, scanned, query)
    expect_model_hits(filed, all, query)
  }
}

test "a query of a finished syllable, or of three characters, is looked up and not scanned" {
  index = filed_index(["가"], 1, 1)
  for query in ["간", "가ㄴ", "가나", "ㄱㄴㄷ", "a", "ㄱ2", "😀"] {
    expect index.plan(pattern.parse(query) else panic("it isn't blank")) is not none
  }
}
