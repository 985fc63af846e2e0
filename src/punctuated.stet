// Searches for a query that has marks. The rest of the query finds the titles that may match, and
// each of those is then compared with all of it.

part of index

fn Index.search_with_marks(self, query: Query, limit: Size?) -> List<Hit> {
  letters = query.without_marks()
  var hits = List<Hit>()
  for segment in @segments {
    if hits.size == limit { break }
    segment.add_marked_hits(query, letters, limit, edit hits)
  }

  hits
}

simd fn Segment.add_marked_hits(
  self,
  query: Query,
  letters: Query?,
  limit: Size?,
  edit hits: List<Hit>,
) {
  @each_marked(letters, query.marks(), entry => {
    spans = @marked.highlights(entry, query)
    if not spans.is_empty() {
      hits.push(Hit { title: @first_title + entry.position, spans })
    }

    hits.size != limit
  })
}

// Visits each title that may have the marks and that `letters` finds, in order, until `visit`
// returns false. With no letters, only the marks count.
inline fn Segment.each_marked(self, letters: Query?, kinds: Kinds, visit: fn(Entry) -> Bool) {
  if letters is some(query) {
    var previous = -1
    @each_match(query, @plan(query), (_, at, _) => {
      position = @titles.title_at(at)
      if not @marked.may_have(position, kinds) or position == previous { return true }

      previous = position
      entry = @marked.entry(position) else return true
      visit(entry)
    })
  } else {
    for entry in @marked.entries {
      if @marked.may_have(entry.position, kinds) and not visit(entry) { return }
    }
  }
}
