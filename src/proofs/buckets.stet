// Says where each place is filed, and why a probe looks there.

part of buckets

pub spec fn is_inside(units: [u16], at: Int) -> Bool {
  0 <= at < units.size and units[at] != titles.separator
}

// Whether a bucket is for the openings of three units, and not for one character.
pub spec fn is_run(bucket: Int) -> Bool { bucket >= character_buckets }

spec fn traits_at(units: [u16], at: Int) -> u32 {
  if 0 <= at < units.size { traits.of[units[at]] } else { 0 }
}

spec fn hash_before(units: [u16], at: Int) -> u32 {
  if 0 < at <= units.size { hash_of(units[at - 1]) } else { 0 }
}

pub spec fn has_bucket(units: [u16], at: Int, by_run: Bool) -> Bool {
  is_inside(units, at) and (not by_run or is_inside(units, at + 1) and is_inside(units, at + 2))
}

pub spec fn bucket_for(units: [u16], at: Int, by_run: Bool) -> Int {
  opaque

  claim 0 <= result < bucket_count and is_run(result) == by_run

  if not by_run { return traits_at(units, at) >> 8 }
  openings_bucket(traits_at(units, at), traits_at(units, at + 1), traits_at(units, at + 2))
}

pub spec fn signature_at(units: [u16], at: Int, by_run: Bool) -> u32 {
  opaque

  if not by_run {
    return character_signature(hash_before(units, at), traits_at(units, at + 1))
  }

  openings_signature(
    traits_at(units, at),
    traits_at(units, at + 1),
    traits_at(units, at + 2),
    traits_at(units, at + 3),
  )
}

pub spec fn is_filed(units: [u16], at: Int, bucket: Int) -> Bool {
  has_bucket(units, at, is_run(bucket)) and bucket_for(units, at, is_run(bucket)) == bucket
}

pub spec fn Filings.are_for(self, units: [u16], at: Int, by_run: Bool) -> Bool {
  every k in 0..block_size {
    has_bit(@lanes, k) == (k < step and has_bucket(units, at + k, by_run))
      and (k >= step
        or @buckets[k] == bucket_for(units, at + k, by_run)
          and @signatures[k] == signature_at(units, at + k, by_run))
  }
}

// What the proof needs of a unit's traits: its bucket, its group and its kind of vowel.
spec fn are_traits_of(bits: Int, unit: Int) -> Bool {
  (bucket, group, kind) = (bits / 256, bits % 256 / 8, bits % 8)
  if forms.is_syllable(unit) {
    return bucket == unit - 0xac00 - ending_of(unit) + first_key_of_ending(u16(ending_of(unit)))
      and group == opening_of(unit)
      and kind == kind_of_vowel(u16(vowel_of(unit)))
  }

  if keystrokes.is_vowel_key(unit) {
    return bucket == syllable.count + unit % (character_buckets - syllable.count)
      and group == vowel_group
      and kind == 0
  }

  not keystrokes.is_opening_key(unit)
    or 0 <= group < 19 and keystrokes.first_key(0xac00 + 588 * group) == unit
}

spec fn tag_at(slots: [Slot], at: Int) -> Tag {
  if 0 <= at < slots.size { tag_of(slots[at]) } else { Tag {} }
}

// Whether it's one of the probes that `each_probe` visits.
pub spec fn Probe.is_for(self, slots: [Slot]) -> Bool {
  opaque

  claim if result { @offset < slots.size }

  if @offset >= slots.size { return false }
  if not is_run(@bucket) {
    return has_one_bucket(slots[@offset])
      and self == character_probe(
        @offset,
        slots[max(@offset - 1, 0)],
        slots[@offset],
        tag_at(slots, @offset + 1),
      )
  }

  @offset + 3 <= slots.size
    and self == openings_probe(
      @offset,
      tag_at(slots, @offset),
      tag_at(slots, @offset + 1),
      tag_at(slots, @offset + 2),
      tag_at(slots, @offset + 3),
    )
}

spec fn Tag.describes(self, bits: u32) -> Bool { ((@bits ^ bits) & @known) == 0 }

proof fn shares_parts(slot: Slot, unit: u16) {
  require slot.has(unit)

  spec (typed, found) = (Int(traits.of[slot.typed]), Int(traits.of[unit]))
  spec (low, high) = (Int(traits.of[slot.first]), Int(traits.of[slot.last]))
  claim found % 256 / 8 == typed % 256 / 8
  claim if low % 8 == high % 8 { found % 8 == typed % 8 }
  claim if low == typed == high { found / 256 == typed / 256 }

  prove are_traits_of(typed, slot.typed) and are_traits_of(found, unit)
  if forms.is_syllable(slot.typed) {
    prove forms.is_syllable(unit) and forms.is_syllable(slot.last)
  }
}

proof fn shares_traits(slot: Slot, unit: u16) {
  require slot.has(unit)

  claim tag_of(slot).describes(traits.of[unit])
  claim if has_one_bucket(slot) { traits.of[unit] >> 8 == traits.of[slot.typed] >> 8 }

  shares_parts(slot, unit)
}

proof fn tag_describes(slots: [Slot], offset: Int, units: [u16], at: Int) {
  require pattern.fits(slots, units, at), pattern.has_no_space(slots), offset >= 0

  claim tag_at(slots, offset).describes(traits_at(units, at + offset))
  claim if offset < slots.size {
    is_inside(units, at + offset) and (tag_at(slots, offset).known & 0xf8) == 0xf8
  }

  if offset < slots.size { shares_traits(slots[offset], units[at + offset]) }
}

proof fn character_signatures_agree(hash: u32, known: u32, found: u32, next: Tag, bits: u32) {
  require next.describes(bits), known == 0 or hash == found

  claim ((character_signature(found, bits) ^ character_signature(hash, next.bits))
      & character_signature(known, next.known))
    == 0
}

proof fn character_probe_finds(slots: [Slot], offset: Size, units: [u16], at: Int) {
  require pattern.fits(slots, units, at),
    pattern.has_no_space(slots),
    offset < slots.size,
    has_one_bucket(slots[offset])

  claim character_probe(offset, slots[max(offset - 1, 0)], slots[offset], tag_at(slots, offset + 1))
    .finds(units, at)

  tag_describes(slots, offset + 1, units, at)
  shares_traits(slots[offset], units[at + offset])
  previous = slots[max(offset - 1, 0)]
  is_known = offset > 0 and previous.first == previous.typed == previous.last
  character_signatures_agree(
    hash_of(previous.typed),
    if is_known { 0xffff_ffff } else { 0 },
    hash_before(units, at + offset),
    tag_at(slots, offset + 1),
    traits_at(units, at + offset + 1),
  )
}

proof fn openings_agree(
  first: Tag,
  second: Tag,
  third: Tag,
  fourth: Tag,
  a: u32,
  b: u32,
  c: u32,
  d: u32,
) {
  require first.describes(a), second.describes(b), third.describes(c), fourth.describes(d)
  require (first.known & 0xf8) == 0xf8, (second.known & 0xf8) == 0xf8, (third.known & 0xf8) == 0xf8

  claim openings_bucket(a, b, c) == openings_bucket(first.bits, second.bits, third.bits)
  claim ((openings_signature(a, b, c, d)
        ^ openings_signature(first.bits, second.bits, third.bits, fourth.bits))
      & openings_signature(first.known, second.known, third.known, fourth.known))
    == 0
}

proof fn openings_probe_finds(slots: [Slot], offset: Size, units: [u16], at: Int) {
  require pattern.fits(slots, units, at), pattern.has_no_space(slots), offset + 3 <= slots.size

  spec (first, second) = (tag_at(slots, offset), tag_at(slots, offset + 1))
  spec (third, fourth) = (tag_at(slots, offset + 2), tag_at(slots, offset + 3))
  claim openings_probe(offset, first, second, third, fourth).finds(units, at)

  tag_describes(slots, offset, units, at)
  tag_describes(slots, offset + 1, units, at)
  tag_describes(slots, offset + 2, units, at)
  tag_describes(slots, offset + 3, units, at)
  place = at + offset
  openings_agree(
    first,
    second,
    third,
    fourth,
    traits_at(units, place),
    traits_at(units, place + 1),
    traits_at(units, place + 2),
    traits_at(units, place + 3),
  )
}
