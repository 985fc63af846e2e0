// Says what a stretch of matches is, and why going through a run of marks once misses none.

part of skipping

// How far a match reaches from a place, including any marks that it passes over before it begins.
pub spec fn reach_at(query: Query, units: [u16], is_loose: Bool, at: Int) -> Int {
  claim result == 0 or 0 <= at < at + result <= units.size

  if 0 <= at <= units.size { reach_of(query, units[at..], is_loose) } else { 0 }
}

// The same, but 0 if it starts at a mark that it could do without.
pub spec fn size_at(query: Query, units: [u16], is_loose: Bool, at: Int) -> Int {
  claim result == 0 or result == reach_at(query, units, is_loose, at)

  if 0 <= at <= units.size { size_of(query, units[at..], is_loose) } else { 0 }
}

spec fn reaches_nothing(query: Query, units: [u16], is_loose: Bool, from: Int, to: Int) -> Bool {
  every at in from..to { reach_at(query, units, is_loose, at) == 0 }
}

// Whether a match starts at `first`, one at `last` starts inside it and ends at `end`, and none
// between them ends later.
pub spec fn is_stretch(
  query: Query,
  units: [u16],
  is_loose: Bool,
  first: Int,
  last: Int,
  end: Int,
) -> Bool {
  first <= last < first + size_at(query, units, is_loose, first)
    and last < end
    and end == last + size_at(query, units, is_loose, last)
    and every at in first..=last { at + size_at(query, units, is_loose, at) <= end }
}

pub spec fn starts_nothing(query: Query, units: [u16], is_loose: Bool, from: Int, to: Int) -> Bool {
  every at in from..to { size_at(query, units, is_loose, at) == 0 }
}

proof fn misses_whole_run(query: Query, units: [u16], is_loose: Bool, from: Int, stop: Int) {
  require is_run(units, from, stop), reach_at(query, units, is_loose, from) == 0

  claim reaches_nothing(query, units, is_loose, from, stop + 1)

  lead =
    query.keys[..query.keys.find_where(key => not keystrokes.is_mark(key)) else query.keys.size]
  follows_lead(query, lead, units, is_loose, from, stop)
  prove every at in from..=stop { reach_at(query, units, is_loose, at) == 0 } by {
    gets_past_sooner(lead, units, 0, from, 0, at)
  }
}

spec fn run_end(units: [u16], at: Int) -> Int {
  decreases units.size - at

  claim not 0 <= at <= units.size or is_run(units, at, result)

  if 0 <= at < units.size and keystrokes.is_mark(units[at]) { run_end(units, at + 1) } else { at }
}

// Whether a match reaches from `start` to `end`, and has nothing but marks up to `front_end`.
spec fn is_front(
  query: Query,
  units: [u16],
  is_loose: Bool,
  start: Int,
  front_end: Int,
  end: Int,
) -> Bool {
  start < end
    and end == start + reach_at(query, units, is_loose, start)
    and are_marks(units, start, front_end)
    and front_end <= end
    and (front_end == end or not keystrokes.is_mark(units[front_end]))
}

// The lead is in the marks at a match's front, and those are all of it just if the lead is.
proof fn has_lead_in_front(
  query: Query,
  lead: [Int],
  units: [u16],
  is_loose: Bool,
  start: Int,
  front_end: Int,
  end: Int,
) {
  require is_lead(lead, query.keys), is_front(query, units, is_loose, start, front_end, end)

  claim 0 <= past_lead(lead, 0, units, start) <= front_end
  claim (front_end == end) == (lead.size == query.keys.size)

  follows_lead(query, lead, units, is_loose, start, run_end(units, start))
}

// The last start that has the lead is the one that needs all of its marks.
proof fn drops_padding(
  query: Query,
  lead: [Int],
  units: [u16],
  is_loose: Bool,
  start: Int,
  first: Int,
  front_end: Int,
  end: Int,
) {
  require is_lead(lead, query.keys), is_front(query, units, is_loose, start, front_end, end)
  require start <= first <= front_end, is_last_start(lead, 0, units, start, first, front_end)

  claim starts_nothing(query, units, is_loose, start, first)
  claim first < end and first + size_at(query, units, is_loose, first) == end

  has_lead_in_front(query, lead, units, is_loose, start, front_end, end)
  follows_lead(query, lead, units, is_loose, start, run_end(units, start))
  prove every at in start..=first { at + reach_at(query, units, is_loose, at) == end } by {
    gets_past_sooner(lead, units, 0, start, 0, at)
  }

  prove every at in start..first { size_at(query, units, is_loose, at) == 0 }
}

// Whether `stop` is as far as the marks after `end` go without having the lead again.
spec fn is_stop(query: Query, units: [u16], is_loose: Bool, end: Int, stop: Int) -> Bool {
  later = reach_at(query, units, is_loose, end)
  if later > 0 { stop == end + later - 1 } else { is_run(units, end, stop) }
}

proof fn stops_before_next(
  query: Query,
  lead: [Int],
  units: [u16],
  is_loose: Bool,
  first: Int,
  end: Int,
  stop: Int,
) {
  require is_lead(lead, query.keys), lead.size == query.keys.size, are_marks(units, first, end)
  require first < end,
    end == first + reach_at(query, units, is_loose, first),
    is_stop(query, units, is_loose, end, stop)

  claim end <= stop and are_marks(units, first, stop) and past_lead(lead, 0, units, first) == end
  claim not 0 <= past_lead(lead, 0, units, end) <= stop

  follows_lead(query, lead, units, is_loose, first, run_end(units, first))
}

proof fn takes_overlaps(
  query: Query,
  lead: [Int],
  units: [u16],
  is_loose: Bool,
  first: Int,
  last: Int,
  end: Int,
  stop: Int,
) {
  require is_lead(lead, query.keys), lead.size == query.keys.size, are_marks(units, first, end)
  require first < end,
    end == first + size_at(query, units, is_loose, first),
    is_stop(query, units, is_loose, end, stop)
  require first <= last <= stop, is_last_start(lead, 0, units, first, last, stop)

  spec reached = last + reach_at(query, units, is_loose, last)
  claim is_stretch(query, units, is_loose, first, last, reached)

  follows_lead(query, lead, units, is_loose, first, run_end(units, first))
  prove every at in first..=last { at + reach_at(query, units, is_loose, at) <= reached } by {
    gets_past_sooner(lead, units, 0, at, 0, last)
  }
}
