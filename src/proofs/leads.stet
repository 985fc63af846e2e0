// Why a match's start can be found from the marks that its query begins with, which are its lead.
// Every reading of a query has the same lead, so in one run of a title's marks, only that decides
// which starts have a match.

part of skipping

// Whether `lead` is all the marks that the codes begin with.
spec fn is_lead(lead: [Int], codes: [Int]) -> Bool {
  lead.size <= codes.size
    and (every i in 0..lead.size { lead[i] == codes[i] and keystrokes.is_mark(lead[i]) })
    and (lead.size == codes.size or not keystrokes.is_mark(codes[lead.size]))
}

// The same, for slots. If `is_all`, they have nothing else.
spec fn leads_slots(lead: [Int], slots: [Slot], is_all: Bool) -> Bool {
  lead.size <= slots.size
    and (lead.size == slots.size) == is_all
    and (every i in 0..lead.size {
      keystrokes.is_mark(lead[i])
        and slots[i].typed == lead[i]
        and slots[i].first == lead[i]
        and slots[i].last == lead[i]
    })
    and (is_all or takes_no_mark(slots[lead.size]))
}

spec fn takes_no_mark(slot: Slot) -> Bool {
  not keystrokes.is_mark(slot.typed)
    and (slot.first > 0x300f or slot.first == slot.typed and slot.last == slot.typed)
}

proof fn first_key_is_mark(code: Int) {
  decreases keystrokes.key_count(code)

  claim keystrokes.is_mark(keystrokes.keys_of(code)[0]) == keystrokes.is_mark(code)
  claim if keystrokes.is_mark(code) { keystrokes.keys_of(code) == [code] }
  claim keystrokes.keys_of(code).size <= max(keystrokes.key_count(code), 1) <= 5

  if keystrokes.shorter(code) != -1 { first_key_is_mark(keystrokes.shorter(code)) }
}

// A query's keys have the same lead as its characters.
proof fn keys_have_lead(lead: [Int], typed: [Int]) {
  require is_lead(lead, typed)
  decreases typed.size

  spec keys = keystrokes.keys_in(typed)
  claim is_lead(lead, keys) and (keys.size == lead.size) == (typed.size == lead.size)

  if typed.last() is some(last) {
    first_key_is_mark(last)
    keys_have_lead(lead[..min(lead.size, typed.size - 1)], typed[..typed.size - 1])
  }
}

proof fn slots_have_lead(lead: [Int], typed: [Int], slots: [Slot]) {
  require is_lead(lead, typed), pattern.is_pattern_for(slots, typed)

  claim leads_slots(lead, slots, typed.size == lead.size)
}

// The other readings only change a syllable, which comes after the lead.
proof fn readings_have_lead(lead: [Int], typed: [Int]) {
  require is_lead(lead, typed)

  spec (out, closed) = (keystrokes.moved_out(typed), keystrokes.moved_in(typed))
  claim out.size == 0 or is_lead(lead, out) and lead.size < min(typed.size, out.size)
  claim closed.size == 0 or is_lead(lead, closed) and lead.size < min(typed.size, closed.size)
}

proof fn patterns_have_lead(query: Query, lead: [Int]) {
  require is_lead(lead, query.keys)

  claim every slots in query.patterns { leads_slots(lead, slots, lead.size == query.keys.size) }

  typed = query.typed()
  prove query.is_for(typed) by { unfold query.is_consistent() 1 }
  own = typed[..typed.find_where(code => not keystrokes.is_mark(code)) else typed.size]
  keys_have_lead(own, typed)
  prove own.size == lead.size

  (once, closed) = (keystrokes.moved_out(typed), keystrokes.moved_in(typed))
  twice = keystrokes.moved_out(once)
  readings_have_lead(lead, typed)
  slots_have_lead(lead, typed, query.slots(0))
  if once.size > 0 { readings_have_lead(lead, once) }
  if query.patterns.size > 1 {
    slots_have_lead(lead, if once.size > 0 { once } else { closed }, query.slots(1))
  }

  if query.patterns.size > 2 {
    slots_have_lead(lead, if twice.size > 0 { twice } else { closed }, query.slots(2))
  }
}

spec fn are_marks(units: [u16], from: Int, to: Int) -> Bool {
  0 <= from <= to <= units.size and every at in from..to { keystrokes.is_mark(units[at]) }
}

// Whether the marks from `from` on stop at `to`.
spec fn is_run(units: [u16], from: Int, to: Int) -> Bool {
  are_marks(units, from, to) and (to == units.size or not keystrokes.is_mark(units[to]))
}

// The place after the lead's marks from `done` on, taking each as early as it comes in the marks
// from `at` on. It's -1 if they aren't all there.
spec fn past_lead(lead: [Int], done: Int, units: [u16], at: Int) -> Int {
  decreases units.size - at

  claim result == -1 or result >= at + Int(0 <= done < lead.size)
  claim every place in max(at, 0)..result {
    place < units.size and keystrokes.is_mark(units[place])
  }

  if not 0 <= done < lead.size { return at }
  if not 0 <= at < units.size or not keystrokes.is_mark(units[at]) { return -1 }
  past_lead(lead, done + Int(lead[done] == units[at]), units, at + 1)
}

// It's no harder to find fewer marks, or to start earlier.
proof fn gets_past_sooner(lead: [Int], units: [u16], done: Int, at: Int, less: Int, later: Int) {
  require are_marks(units, at, later), 0 <= less <= done <= lead.size
  decreases units.size - at

  spec end = past_lead(lead, less, units, later)
  claim end < 0 or 0 <= past_lead(lead, done, units, at) <= end

  if end >= 0 and done < lead.size {
    more = done + Int(lead[done] == units[at])
    if at < later {
      gets_past_sooner(lead, units, more, at + 1, less, later)
    } else {
      gets_past_sooner(lead, units, more, at + 1, less + Int(lead[less] == units[at]), at + 1)
    }
  }
}

// Whether the lead's marks from `done` on come before `end` from just the places up to `last`.
spec fn is_last_start(
  lead: [Int],
  done: Int,
  units: [u16],
  from: Int,
  last: Int,
  end: Int,
) -> Bool {
  every at in from..=end {
    (0 <= past_lead(lead, done, units, at) <= end) == (at <= last)
  }
}

// With one more mark, the last start is the last place before the old one that has that mark.
proof fn takes_one_more(
  lead: [Int],
  done: Int,
  units: [u16],
  from: Int,
  found: Int,
  last: Int,
  end: Int,
) {
  require are_marks(units, from, end), 0 <= done < lead.size, found < last <= end
  require is_last_start(lead, done + 1, units, from, last, end)
  require found < from or units[found] == lead[done]
  require every at in max(found + 1, from)..last { units[at] != lead[done] }
  decreases end - from

  claim is_last_start(lead, done, units, from, found, end)

  if from < end {
    takes_one_more(lead, done, units, from + 1, found, last, end)
  }
}

// The size of a match from `at`, where the lead ends at `past`, the marks at `stop`, and the rest
// of the query takes `rest` units from there.
spec fn led_size(at: Int, past: Int, stop: Int, is_all: Bool, rest: Int) -> Int {
  if past < 0 { 0 } else if is_all { past - at } else { after(stop - at, rest) }
}

proof fn slots_follow_lead(
  lead: [Int],
  slots: [Slot],
  done: Int,
  units: [u16],
  at: Int,
  stop: Int,
) {
  spec is_all = lead.size == slots.size

  require leads_slots(lead, slots, is_all), is_run(units, at, stop)
  require 0 <= done <= lead.size, done < slots.size
  decreases stop - at

  spec rest = size_by_slots(slots[lead.size..], units[stop..])
  claim size_by_slots(slots[done..], units[at..])
    == led_size(at, past_lead(lead, done, units, at), stop, is_all, rest)

  if at < stop {
    more = done + Int(done < lead.size and lead[done] == units[at])
    if more < slots.size { slots_follow_lead(lead, slots, more, units, at + 1, stop) }
  }
}

proof fn keys_follow_lead(lead: [Int], keys: [Int], done: Int, units: [u16], at: Int, stop: Int) {
  require is_lead(lead, keys), is_run(units, at, stop), 0 <= done <= lead.size, done < keys.size
  decreases stop - at

  spec rest = size_by_keys_past_marks(keys[lead.size..], units[stop..])
  claim size_by_keys_past_marks(keys[done..], units[at..])
    == led_size(at, past_lead(lead, done, units, at), stop, lead.size == keys.size, rest)

  if at < units.size { first_key_is_mark(units[at]) }
  if at < stop {
    more = done + Int(done < lead.size and lead[done] == units[at])
    if more < keys.size { keys_follow_lead(lead, keys, more, units, at + 1, stop) }
  }
}

// The longest match of what follows a lead of that size, as `longest` gives it for the whole query.
spec fn longest_rest(query: Query, size: Int, units: [u16], is_loose: Bool, count: Int) -> Int {
  claim 0 <= result <= units.size

  if count > 0 {
    slots = query.slots(count - 1)
    own = if 0 <= size <= slots.size { size_by_slots(slots[size..], units) } else { 0 }
    max(longest_rest(query, size, units, is_loose, count - 1), own)
  } else if is_loose and 0 <= size <= query.keys.size {
    size_by_keys_past_marks(query.keys[size..], units)
  } else {
    0
  }
}

proof fn readings_follow_lead(
  query: Query,
  lead: [Int],
  units: [u16],
  is_loose: Bool,
  at: Int,
  stop: Int,
  count: Int,
) {
  require is_lead(lead, query.keys), is_run(units, at, stop), 0 <= count <= query.patterns.size
  decreases count

  spec rest = longest_rest(query, lead.size, units[stop..], is_loose, count)
  claim longest(query, units[at..], is_loose, count)
    == if count == 0 and not is_loose {
      0
    } else {
      led_size(at, past_lead(lead, 0, units, at), stop, lead.size == query.keys.size, rest)
    }

  if count > 0 {
    patterns_have_lead(query, lead)
    slots_follow_lead(lead, query.slots(count - 1), 0, units, at, stop)
    readings_follow_lead(query, lead, units, is_loose, at, stop, count - 1)
  } else {
    keys_follow_lead(lead, query.keys, 0, units, at, stop)
  }
}

// Says how far a match reaches from each place in a run of marks, and from the place after it.
proof fn follows_lead(
  query: Query,
  lead: [Int],
  units: [u16],
  is_loose: Bool,
  from: Int,
  stop: Int,
) {
  require is_lead(lead, query.keys), is_run(units, from, stop)

  spec rest = longest_rest(query, lead.size, units[stop..], is_loose, query.patterns.size)
  claim every at in from..=stop {
    reach_at(query, units, is_loose, at)
      == led_size(at, past_lead(lead, 0, units, at), stop, lead.size == query.keys.size, rest)
  } by {
    readings_follow_lead(query, lead, units, is_loose, at, stop, query.patterns.size)
  }
}
