// Holds a second copy of the titles that have marks, with those marks in. Titles are scanned and
// looked up without them, so only a query that has a mark reads this.

import ./highlights
import ./marks { Kinds }
import ./pattern { Query }
import ./reading { Span }
import ./skipping
import ./titles { Titles }

pub type Marked {
  // The marks of every title, whether or not it has any.
  pub readonly kinds: List<Kinds>,
  pub readonly titles: Titles,
  // One for each of `titles`.
  pub readonly entries: List<Entry>,
}

// The title whose units are `titles.units[first..end]`, and its position among all the titles.
pub data Entry { position: Size, first: Size, end: Size, is_loose: Bool }

pub fn Marked.new() -> Marked {
  Marked { kinds: [], titles: Titles(keeps_marks: true), entries: [] }
}

pub simd fn Marked.extend(edit self, more: [Text]) {
  @kinds.reserve(more.size)
  for title in more { @add(title) }
}

// Every title is added, so that their positions are known.
pub inline fn Marked.add(edit self, title: Str) {
  kinds = marks.kinds_in(title)
  if kinds != 0 {
    first = @titles.size()
    @titles.add(title)
    is_loose = reading.has_loose_letter(title)
    @entries.push(Entry { position: @kinds.size, first, end: @titles.size() - 1, is_loose })
  }

  @kinds.push(kinds)
}

// Whether a title may have all of these marks.
pub inline fn Marked.may_have(self, position: Size, wanted: Kinds) -> Bool {
  require position < @kinds.size

  (@kinds[position] & wanted) == wanted
}

// Returns none if the title has no marks.
pub fn Marked.entry(self, position: Size) -> Entry? {
  entry = try @entries.get(@entries.partition_point(each => each.position < position))
  if entry.position == position { entry } else { none }
}

// Returns the highlights for every match in a title.
pub fn Marked.highlights(self, entry: Entry, query: Query) -> List<Span> {
  var spans = List<Span>()
  for at in entry.first..entry.end {
    size = skipping.size_at(query, @titles.units[at..entry.end], entry.is_loose)
    if size > 0 { highlights.add(edit spans, @titles.span_at(at, size)) }
  }

  spans
}
