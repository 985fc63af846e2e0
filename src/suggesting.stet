// Suggests an index's best titles for a query.

part of index

// Returns the titles for a query that may still be half typed, in the best group that each
// qualifies for, and within a group in the order that they were added. But exact titles with no
// marks but the query's come before the others. With a `limit`, it returns just the first that
// many. A blank query gives nothing.
pub fn Index.suggest(self, query: Str, limit: Size? = none) -> List<Suggestion> {
  parsed = pattern.parse(query) else return []
  var best = Ranking(limit)

  // A query may be very long, so these aren't worked out again for each segment or title.
  (kinds, bare_keys) = (parsed.marks(), parsed.keys.filter(key => not marks.is_mark(key)))
  for is_as_typed in [true, false] {
    for segment in @segments {
      segment.rank_exact(parsed, bare_keys, is_as_typed, edit best)
    }
  }

  if kinds == 0 {
    plan = @plan(parsed)
    for segment in @segments { segment.rank_matches(parsed, plan, edit best) }
  } else {
    letters = parsed.without_marks()
    plan = @plan_for(letters)
    for segment in @segments {
      segment.rank_marked(parsed, kinds, bare_keys, letters, plan, edit best)
    }
  }

  words = reading.words_of(query)
  if words.size >= 2 {
    different = Set.of(words).keys().filter_map(word => pattern.parse(word))
    if kinds == 0 {
      for segment in @segments { segment.rank_apart(parsed, different, edit best) }
    } else {
      letters = different.filter_map(word => word.without_marks())
      for segment in @segments {
        segment.rank_marked_apart(parsed, kinds, different, letters, edit best)
      }
    }
  }

  best.best_first()
}

// Adds the exact titles that have no marks but the query's, or else those that have more. An exact
// title has each mark that was typed, so it's enough to count them.
fn Segment.rank_exact(self, query: Query, bare_keys: [Int], is_as_typed: Bool, edit best: Ranking) {
  if not best.has_room(:exact) { return }

  mark_count = query.keys.size - bare_keys.size
  @directory.each_candidate(bare_keys, if is_as_typed { mark_count } else { none }, first => {
    position = @titles.title_at(first)
    if (@marked.mark_count(position) == mark_count) != is_as_typed { return true }

    if mark_count == 0 {
      @add_if_exact(BareTitle.around(@titles, first), query, bare_keys, edit best)
    } else if @marked.entry(position) is some(entry) {
      @add_if_exact(MarkedTitle { marked: @marked, entry }, query, bare_keys, edit best)
    }

    best.has_room(:exact)
  })
}

inline fn Segment.add_if_exact(
  self,
  title: any Title,
  query: Query,
  bare_keys: [Int],
  edit best: Ranking,
) {
  if title.has_keys(bare_keys) and title.has_match(query) {
    best.add(@suggestion(title, [query], :exact))
  }
}

// Adds the other titles that the search finds. One is only looked at if it has a match whose group
// still has room.
simd fn Segment.rank_matches(self, query: Query, plan: Plan?, edit best: Ranking) {
  proved require suits(plan, query)

  if not best.has_room(:start) { return }

  var done: Size = 0
  @each_match(query, plan, (_, at, _) => {
    if at < done or not best.has_room(ranking.group_at(@titles, at)) { return true }

    title = BareTitle.around(@titles, at)
    done = title.extent().end
    group = ranking.group_of(title, query, query.keys)
    if group != :exact { best.add(@suggestion(title, [query], group)) }

    best.has_room(:start)
  })
}

// The same, for a query that has marks.
simd fn Segment.rank_marked(
  self,
  query: Query,
  kinds: Kinds,
  bare_keys: [Int],
  letters: Query?,
  plan: Plan?,
  edit best: Ranking,
) {
  proved require suits_letters(plan, letters)

  if not best.has_room(:start) { return }

  @each_marked(kinds, letters, plan, (_, entry) => {
    lanes = best.lanes_with_room(@marked.titles, entry.first, entry.end)
    if not @marked.may_match(entry, query, lanes) { return true }

    title = MarkedTitle { marked: @marked, entry }
    group = ranking.group_of(title, query, bare_keys)
    if group != :exact and best.has_room(group) and title.has_match(query) {
      best.add(@suggestion(title, [query], group))
    }

    best.has_room(:start)
  })
}

// Adds the titles that match each of a query's words, but not the query. Only the rarest word is
// searched for, and the others are compared with each title that it's in.
simd fn Segment.rank_apart(self, query: Query, words: [Query], edit best: Ranking) {
  if not best.has_room(:apart) { return }

  var by_work = words.map(word => (@work_for(word), word))
  by_work.sort_by(((work, _)) => work)
  [(_, rarest), ..] = by_work else return
  var done: Size = 0
  @each_match(rarest, @plan(rarest), (_, at, _) => {
    if at < done { return true }

    title = BareTitle.around(@titles, at)
    done = title.extent().end
    if by_work[1..].all(((_, word)) => title.has_match(word)) and not title.has_match(query) {
      best.add(@suggestion(title, words, :apart))
    }

    best.has_room(:apart)
  })
}

// The same, for a query that has marks. `letters` are its words without them.
simd fn Segment.rank_marked_apart(
  self,
  query: Query,
  kinds: Kinds,
  words: [Query],
  letters: [Query],
  edit best: Ranking,
) {
  if not best.has_room(:apart) { return }

  rarest = letters.min_by(word => @work_for(word))
  plan = if rarest is some(word) { @plan(word) } else { none }
  @each_marked(kinds, rarest, plan, (_, entry) => {
    if not words.all(word => @marked.may_match(entry, word)) { return true }

    title = MarkedTitle { marked: @marked, entry }
    if words.all(word => title.has_match(word)) and not title.has_match(query) {
      best.add(@suggestion(title, words, :apart))
    }

    best.has_room(:apart)
  })
}

// Comparing one title with the other words takes about as long as passing over this many entries of
// a posting list, or scanning this many units.
const entries_per_title = 64
const units_per_title = 256

// Guesses how long it takes to go through a word's titles, counted in titles. Segments may be very
// different, so each guesses for itself.
fn Segment.work_for(self, word: Query) -> Int {
  finding = if @plan(word) is some(plan) {
    plan.size / entries_per_title
  } else {
    @titles.size() / units_per_title
  }

  finding + scanning.estimate_matches(@titles, word)
}

fn Segment.plan(self, query: Query) -> Plan? {
  claim suits(result, query)

  (try @postings).plan(query)
}

fn Segment.suggestion(self, title: any Title, queries: [Query], group: Group) -> Suggestion {
  Suggestion { title: @first_title + title.position(), spans: title.highlights(queries), group }
}
