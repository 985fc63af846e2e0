// Suggests an index's best titles for a query.

part of index

// Returns the titles for a query that may still be half typed, in the best group that each
// qualifies for, and within a group in the order that they were added. But exact titles with no
// marks but the query's come before the others. With a `limit`, it returns just the first that
// many. A blank query gives nothing.
pub fn Index.suggest(self, query: Str, limit: Size? = none) -> List<Suggestion> {
  parsed = pattern.parse(query) else return []
  words = different_words(query)
  if parsed.marks() == 0 {
    @rank(BareRequest(self, parsed, words), limit)
  } else {
    @rank(MarkedRequest(self, parsed, words), limit)
  }
}

// Returns each of a query's words once. There are none to look for apart if it's only one word.
fn different_words(query: Str) -> List<Query> {
  words = reading.words_of(query)
  if words.size < 2 { return [] }
  Set.of(words).keys().filter_map(word => pattern.parse(word))
}

// Fills the groups from the best to the worst. Each step stops once its titles would be past the
// limit.
fn Index.rank(self, request: any Request, limit: Size?) -> List<Suggestion> {
  var best = Ranking(limit)

  // Exact.
  for segment in @segments { segment.rank_exact_as_typed(request, edit best) }
  for segment in @segments { segment.rank_exact_with_more_marks(request, edit best) }

  // Start, Word and Inside, which one pass through the search's matches fills together.
  for segment in @segments { segment.rank_matches(request, edit best) }

  // Apart.
  for segment in @segments { segment.rank_apart(request, edit best) }

  best.best_first()
}

// Adds the exact titles that have no marks but the query's. An exact title has each mark that was
// typed, so it's enough to count them.
fn Segment.rank_exact_as_typed(self, request: any Request, edit best: Ranking) {
  if not best.has_room(:exact) { return }

  @directory.each_candidate(request.bare_keys(), request.mark_count(), first => {
    if @mark_count_at(first) == request.mark_count() { @take_exact(first, request, edit best) }
    best.has_room(:exact)
  })
}

// Adds the exact titles that have marks which the reader left out.
fn Segment.rank_exact_with_more_marks(self, request: any Request, edit best: Ranking) {
  if not best.has_room(:exact) { return }

  @directory.each_candidate(request.bare_keys(), none, first => {
    if @mark_count_at(first) != request.mark_count() { @take_exact(first, request, edit best) }
    best.has_room(:exact)
  })
}

// The number of marks in the title that starts at `first`.
inline fn Segment.mark_count_at(self, first: Size) -> Int {
  require first < @titles.size()

  @marked.mark_count(@titles.title_at(first))
}

// Adds the title that starts at `first` to Exact, if it belongs there.
inline fn Segment.take_exact(self, first: Size, request: any Request, edit best: Ranking) {
  require first < @titles.size()

  title = request.title_at(self, first) else return
  if title.has_keys(request.bare_keys()) and title.has_match(request.query()) {
    best.add(@suggestion(title, [request.query()], :exact))
  }
}

// Adds the other titles that the search finds.
simd fn Segment.rank_matches(self, request: any Request, edit best: Ranking) {
  if best.has_room(:start) { request.offer_matches(self, edit best) }
}

// Adds a title to Start, Word or Inside, and returns whether any of those still has room. Unless
// `is_certain`, the title may turn out not to match.
inline fn Segment.take_match(
  self,
  title: any Title,
  request: any Request,
  edit best: Ranking,
  is_certain: Bool,
) -> Bool {
  group = ranking.group_of(title, request.query(), request.bare_keys())
  if group != :exact and best.has_room(group) and (is_certain or title.has_match(request.query())) {
    best.add(@suggestion(title, [request.query()], group))
  }

  best.has_room(:start)
}

// Adds the titles that match each of a query's words, but not the query.
simd fn Segment.rank_apart(self, request: any Request, edit best: Ranking) {
  if best.has_room(:apart) and not request.words().is_empty() {
    request.offer_apart(self, edit best)
  }
}

// Adds a title that matches each word to Apart, and returns whether that still has room.
inline fn Segment.take_apart(
  self,
  title: any Title,
  request: any Request,
  edit best: Ranking,
) -> Bool {
  if not title.has_match(request.query()) { best.add(@suggestion(title, request.words(), :apart)) }
  best.has_room(:apart)
}

inline fn Segment.suggestion(self, title: any Title, queries: [Query], group: Group) -> Suggestion {
  Suggestion { title: @first_title + title.position(), spans: title.highlights(queries), group }
}
