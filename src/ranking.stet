// Sorts the titles that are suggested into groups, and keeps those that fit in the limit.

import ./comparing { Title }
import ./pattern { Query }
import ./reading { Span }
import ./skipping
import ./titles { Titles, block_size, separator }

// Why a title is suggested, from the best reason to the worst.
pub type Group =
  | exact   // The query's keys are just those of the whole title, apart from marks.
  | start   // A match starts at the title's first character, or after only marks.
  | word    // A match starts right after a space, or after a space and marks.
  | inside  // It only matches elsewhere.
  | apart   // The query doesn't match, but each of its words does.

// `title` and `spans` are as in a `Hit`.
pub data Suggestion { title: Int, spans: List<Span>, group: Group }

// The group that a match at `at` is enough for.
pub inline fn group_at(all: Titles, at: Size) -> Group {
  require at < all.size()

  if at == 0 or all.units[at - 1] == separator {
    :start
  } else if all.after_spaces.has(at) {
    :word
  } else {
    :inside
  }
}

// The best group for a title that the search finds. `bare_keys` are the query's, apart from its
// marks.
pub fn group_of(title: any Title, query: Query, bare_keys: [Int]) -> Group {
  if title.has_keys(bare_keys) { return :exact }

  extent = title.extent()
  var at = extent.first
  while at < extent.end {
    group = group_at(extent.all, at)
    if group != :inside {
      // What follows a mark is as much at the front as the mark is, so this tries all of that.
      if title.reach_at(query, at) > 0 { return group }
      at = skipping.end_of_marks(extent.all.units[..extent.end], at)
    }

    at += 1
  }

  :inside
}

const group_count = Group.all.size

// The suggestions so far, in a list for each group.
pub type Ranking { groups: [List<Suggestion>; group_count], limit: Size? }

pub fn Ranking.new(limit: Size?) -> Ranking { Ranking { groups: [[]; group_count], limit } }

// Whether one more title in a group would be within the limit, as things stand.
pub inline fn Ranking.has_room(self, group: Group) -> Bool {
  most = @limit else return true
  @groups[..Int(group) + 1].sum(list => list.size) < most
}

// A bit for each unit of a title, set if a match from there would be in a group that has room. It
// takes `:start` to have some, and only has bits for a block of units.
pub inline fn Ranking.lanes_with_room(self, all: Titles, first: Size, end: Size) -> u64 {
  if @has_room(:inside) { return u64.max_value() }

  var lanes: u64 = 1
  if @has_room(:word) {
    all.after_spaces.each_in(first, end, at => {
      if 0 <= at - first < block_size { lanes |= u64(1) << (at - first) }
    })
  }

  lanes
}

// Adds a title after the others in its group.
pub fn Ranking.add(edit self, take suggestion: Suggestion) {
  @groups[Int(suggestion.group)].push(suggestion)
}

pub fn Ranking.best_first(take self) -> List<Suggestion> {
  var all = List<Suggestion>()
  for edit list in @groups { all.append(replace(edit list, [])) }
  if @limit is some(most) { all.truncate(most) }
  all
}
