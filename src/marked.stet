// Holds a second copy of the titles that have marks, with those marks in. Titles are scanned and
// looked up without them, so only a query that has a mark reads this.

import ./highlights
import ./marks { Kinds }
import ./pattern { Query }
import ./reading { Span }
import ./skipping
import ./titles { Titles }

pub type Marked {
  pub readonly titles: Titles,
  // One for each of `titles`.
  pub readonly entries: List<Entry> = [],
  // The marks of every title, whether or not it has any.
  kinds: List<Kinds> = [],
}

// A title that has marks. Its units are `first..end` here, and `bare_first..bare_end` among all the
// titles, which are without their marks.
pub data Entry {
  position: Size,
  is_loose: Bool,
  first: Size,
  end: Size,
  bare_first: Size,
  bare_end: Size,
}

pub fn Marked.new() -> Marked { Marked { titles: Titles(keeps_marks: true) } }

// `bare` has just these titles.
pub simd fn Marked.of(texts: [Text], bare: Titles) -> Marked {
  var marked = Marked(), first: Size = 0
  marked.kinds.reserve(texts.size)
  for title in texts {
    end = bare.bounds_at(first).1
    marked.add(title, first, end)
    first = end + 1
  }

  marked
}

// Every title is added, so that their positions are known.
pub inline fn Marked.add(edit self, title: Str, bare_first: Size, bare_end: Size) {
  (position, kinds) = (@kinds.size, marks.kinds_in(title))
  @kinds.push(kinds)
  if kinds == 0 { return }

  first = @titles.size()
  @titles.add(title)
  (is_loose, end) = (reading.has_loose_letter(title), @titles.size() - 1)
  @entries.push(Entry { position, is_loose, first, end, bare_first, bare_end })
}

// Whether a title may have all of these marks.
pub inline fn Marked.may_have(self, position: Size, wanted: Kinds) -> Bool {
  (@kinds[position] & wanted) == wanted
}

// Returns none if the title has no marks.
pub fn Marked.entry(self, position: Size) -> Entry? {
  entry = try @entries.get(@entries.partition_point(each => each.position < position))
  if entry.position == position { entry } else { none }
}

// Returns the highlights for every match in a title.
pub fn Marked.highlights(self, entry: Entry, query: Query) -> List<Span> {
  var spans = List<Span>()
  for at in entry.first..entry.end {
    size = skipping.size_at(query, @titles.units[at..entry.end], entry.is_loose)
    if size > 0 { highlights.add(edit spans, @titles.span_at(at, size)) }
  }

  spans
}
