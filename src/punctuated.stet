// Searches for a query that has marks. The rest of the query, its letters, finds the titles that
// may match, and each of those is then compared with all of it.

part of index

fn Index.search_with_marks(self, query: Query, limit: Size?) -> List<Hit> {
  letters = query.without_marks()
  plan = if letters is some(rest) { @plan(rest) } else { none }
  var hits = List<Hit>()
  for number, segment in @segments {
    if hits.size == limit { break }
    if number == 1 and plan is some(chosen) { prefetch(@segments[1..], chosen) }
    segment.add_marked_hits(query, letters, plan, limit, edit hits)
  }

  hits
}

simd fn Segment.add_marked_hits(
  self,
  query: Query,
  letters: Query?,
  plan: Plan?,
  limit: Size?,
  edit hits: List<Hit>,
) {
  @each_marked(query.marks(), letters, plan, entry => {
    spans = @marked.highlights(entry, query)
    if not spans.is_empty() {
      hits.push(Hit { title: @first_title + entry.position, spans })
    }

    hits.size != limit
  })
}

// Visits each title that may have the marks and that the letters find, in order, until `visit`
// returns false.
inline fn Segment.each_marked(
  self,
  kinds: Kinds,
  letters: Query?,
  plan: Plan?,
  visit: fn(Entry) -> Bool,
) {
  if @postings is some(filed) and letters is some(query) and plan is some(chosen) {
    var next = 0
    filed.each_match(@titles, query, chosen, (_, at, _) => {
      position = @titles.title_at(at)
      if position < next or not @marked.may_have(position, kinds) { return true }

      next = position + 1
      @marked.entry(position) is not some(entry) or visit(entry)
    })

    return
  }

  // Few titles have the marks, so this is quicker than a scan.
  for entry in @marked.entries {
    if @marked.may_have(entry.position, kinds)
        and @has_letters(entry, letters)
        and not visit(entry) {
      return
    }
  }
}

inline fn Segment.has_letters(self, entry: Entry, letters: Query?) -> Bool {
  query = letters else return true
  scanning.has_match(@titles, query, entry.bare_first, entry.bare_end, entry.is_loose)
}
