// Searches for a query that has marks. The rest of the query, its letters, finds the titles that
// may match, and each of those is then compared with all of it.

part of index

fn Index.search_with_marks(self, query: Query, limit: Size?) -> List<Hit> {
  proved require query.is_for(query.typed()) and keystrokes.has_mark(query.typed())

  claim @are_the_matches(result, query.typed(), limit)
  claim every hit in result { @is_marked_hit(hit, query) and @is_highlighted(hit) }

  (letters, kinds) = (query.without_marks(), query.marks())
  plan = @plan_for(letters)
  var hits = List<Hit>()
  for number in 0..@segments.size {
    invariant @has_marked_hits(hits, query, limit, titles_in(@segments, number))

    if hits.size == limit { break }

    if number == 1 and plan is some(chosen) { prefetch(@segments[1..], chosen) }
    @add_marked_hits(number, query, letters, kinds, plan, limit, edit hits)
  }

  hits
}

inline fn Index.plan_for(self, letters: Query?) -> Plan? {
  claim suits_letters(result, letters)

  @plan(try letters)
}

simd fn Index.add_marked_hits(
  self,
  number: Size,
  query: Query,
  letters: Query?,
  kinds: Kinds,
  plan: Plan?,
  limit: Size?,
  edit hits: List<Hit>,
) {
  require number < @segments.size
  proved require is_split(query, letters) and suits_letters(plan, letters) and hits.size != limit
  proved require query.has_kinds(kinds)
  proved require @has_marked_hits(hits, query, limit, @segments[number].first_title)

  claim @has_marked_hits(hits, query, limit, @segments[number].end())

  segment = @segments[number]
  spec var done = 0, stop = segment.titles.texts.size
  segment.each_marked(kinds, letters, plan, (_from, entry) => {
    invariant done == _from and stop == segment.titles.texts.size and hits.size != limit
    invariant @has_marked_hits(hits, query, limit, segment.first_title + done)

    proof @passes_titles(hits, number, query, letters, kinds, limit, done, entry.position)
    spans = if segment.marked.may_match(entry, query) {
      segment.marked.highlights(entry, query)
    } else {
      []
    }

    spec (before, found) = (hits, spans)
    if not spans.is_empty() {
      hits.push(Hit { title: segment.first_title + entry.position, spans })
    }

    proof @takes_title(before, found, hits, number, query, letters, kinds, limit, entry)
    spec done = entry.position + 1
    spec stop = if hits.size == limit { done } else { stop }
    hits.size != limit
  })

  proof @passes_titles(hits, number, query, letters, kinds, limit, done, stop)
}

// Visits each title that may have the marks and that the letters find, in order, until `visit`
// returns false. For the caller's proof, it also passes the position after the title before.
inline fn Segment.each_marked(
  self,
  kinds: Kinds,
  letters: Query?,
  plan: Plan?,
  visit: fn(Int, Entry) -> Bool,
) {
  proved require suits_letters(plan, letters)

  var from = 0
  if @postings is some(filed) and letters is some(query) and plan is some(chosen) {
    spec var done = 0, is_stopped = false
    filed.each_match(@titles, query, chosen, (_from, at, _) => {
      invariant done == _from and not is_stopped and @has_passed(kinds, query, from, done)

      proof @comes_to_title(kinds, query, from, done, at)
      position = @titles.title_at(at)
      spec done = at + 1
      if position < from or not @marked.may_have(position, kinds) { return true }

      entry = @marked.entry(position) else return true
      goes_on = visit(from, entry)
      from = position + 1
      spec is_stopped = not goes_on
      goes_on
    })

    proof if not is_stopped { @has_no_more(kinds, query, from, done) }
    return
  }

  // Few titles have the marks, so this is quicker than a scan.
  for _number, entry in @marked.entries {
    invariant @has_skipped(kinds, letters, from, _number)

    proof @comes_to_entry(kinds, letters, from, _number)
    if @marked.may_have(entry.position, kinds) and @has_letters(entry, letters) {
      if not visit(from, entry) { return }
      from = entry.position + 1
    }
  }

  proof @comes_to_entry(kinds, letters, from, @marked.entries.size)
}

inline fn Segment.has_letters(self, entry: Entry, letters: Query?) -> Bool {
  proved require @marked.entries.has(entry)

  claim result == @is_found(entry.position, letters)

  query = letters else return true
  proof @looks_in_title(entry, query)
  scanning.has_match(@titles, query, entry.bare_first, entry.bare_end, entry.is_loose)
}
