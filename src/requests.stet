// Finds the titles that may be suggested for a query. There's one way for a query with no marks,
// and another for one that has some.

part of index

// A query to suggest titles for, with all that's worked out from it. A query may be very long, so
// that's done once, and not for each segment or title.
trait Request {
  // The kind of title that it's compared with.
  type Found: Title

  query(self) -> read Query

  // The query's keys, apart from its marks.
  bare_keys(self) -> [Int]

  // Its different words, if it has two or more.
  words(self) -> [Query]

  // Returns the title that starts at `first` among a segment's titles, or none if it can't match.
  title_at(self, segment: Segment, first: Size) -> Self.Found?
    require first < segment.titles.size()

  // The next two go through a segment's titles in order, while there's room. They can't take a
  // closure, since the prover won't use claims for the guards in a trait's member that does.

  // Passes each title that may match in a group that has room to `Segment.take_match`.
  offer_matches(self, segment: Segment, edit best: Ranking)

  // Passes each title that matches all of the words to `Segment.take_apart`.
  offer_apart(self, segment: Segment, edit best: Ranking)
}

inline fn Request.mark_count(self) -> Int { @query().keys.size - @bare_keys().size }

// A query with no marks is looked up as it is.
type BareRequest { query: Query, words: List<Query>, plan: Plan? }
  claim suits(@plan, @query)

fn BareRequest.new(index: Index, take query: Query, take words: List<Query>) -> BareRequest {
  plan = index.plan(query)
  BareRequest { query, words, plan }
}

BareRequest is Request {
  Found = BareTitle

  inline fn query(self) -> read Query { @query }
  inline fn bare_keys(self) -> [Int] { @query.keys }
  inline fn words(self) -> [Query] { @words }

  inline fn title_at(self, segment: Segment, first: Size) -> BareTitle? {
    BareTitle.around(segment.titles, first)
  }

  inline fn offer_matches(self, segment: Segment, edit best: Ranking) {
    var done: Size = 0
    segment.each_match(@query, @plan, (_, at, _) => {
      if at < done or not best.has_room(ranking.group_at(segment.titles, at)) { return true }

      title = BareTitle.around(segment.titles, at)
      done = title.extent().end
      segment.take_match(title, self, edit best, is_certain: true)
    })
  }

  // Only the rarest word is searched for, and the others are compared with each title that it's in.
  inline fn offer_apart(self, segment: Segment, edit best: Ranking) {
    var by_work = @words.map(word => (segment.work_for(word), word))
    by_work.sort_by(((work, _)) => work)
    [(_, rarest), ..] = by_work else return
    var done: Size = 0
    segment.each_match(rarest, segment.plan(rarest), (_, at, _) => {
      if at < done { return true }

      title = BareTitle.around(segment.titles, at)
      done = title.extent().end
      if not by_work[1..].all(((_, word)) => title.has_match(word)) { return true }

      segment.take_apart(title, self, edit best)
    })
  }
}

// A query that has marks is looked up by its letters, which are all the rest of it. Vectors rule
// out most of the titles that those find, before any is compared unit by unit.
type MarkedRequest {
  query: Query,
  words: List<Query>,
  kinds: Kinds,
  // These are none, or left out, where there's nothing but marks.
  letters: Query?,
  letters_of_words: List<Query>,
  plan: Plan?,
}
  claim suits_letters(@plan, @letters)

fn MarkedRequest.new(index: Index, take query: Query, take words: List<Query>) -> MarkedRequest {
  (kinds, letters) = (query.marks(), query.without_marks())
  letters_of_words = words.filter_map(word => word.without_marks())
  plan = index.plan_for(letters)
  MarkedRequest { query, words, kinds, letters, letters_of_words, plan }
}

MarkedRequest is Request {
  Found = MarkedTitle

  inline fn query(self) -> read Query { @query }

  inline fn bare_keys(self) -> [Int] {
    if @letters is some(letters) { letters.keys } else { [] }
  }

  inline fn words(self) -> [Query] { @words }

  inline fn title_at(self, segment: Segment, first: Size) -> MarkedTitle? {
    entry = try segment.marked.entry(segment.titles.title_at(first))
    MarkedTitle { marked: segment.marked, entry }
  }

  inline fn offer_matches(self, segment: Segment, edit best: Ranking) {
    segment.each_marked(@kinds, @letters, @plan, (_, entry) => {
      lanes = best.lanes_with_room(segment.marked.titles, entry.first, entry.end)
      if not segment.marked.may_match(entry, @query, lanes) { return true }

      title = MarkedTitle { marked: segment.marked, entry }
      segment.take_match(title, self, edit best, is_certain: false)
    })
  }

  // Only the rarest word's letters are searched for.
  inline fn offer_apart(self, segment: Segment, edit best: Ranking) {
    rarest = @letters_of_words.min_by(word => segment.work_for(word))
    plan = if rarest is some(word) { segment.plan(word) } else { none }
    segment.each_marked(@kinds, rarest, plan, (_, entry) => {
      if not @words.all(word => segment.marked.may_match(entry, word)) { return true }

      title = MarkedTitle { marked: segment.marked, entry }
      if not @words.all(word => title.has_match(word)) { return true }

      segment.take_apart(title, self, edit best)
    })
  }
}

// Comparing one title with the other words takes about as long as passing over this many entries of
// a posting list, or scanning this many units.
const entries_per_title = 64
const units_per_title = 256

// Guesses how long it takes to go through a word's titles, counted in titles. Segments may be very
// different, so each guesses for itself.
fn Segment.work_for(self, word: Query) -> Int {
  finding = if @plan(word) is some(plan) {
    plan.size / entries_per_title
  } else {
    @titles.size() / units_per_title
  }

  finding + scanning.estimate_matches(@titles, word)
}

fn Segment.plan(self, query: Query) -> Plan? {
  claim suits(result, query)

  (try @postings).plan(query)
}
