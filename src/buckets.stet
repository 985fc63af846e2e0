// Says which buckets a place in a title is filed in, and which ones a pattern can look in. A bucket
// is a number, and `postings` keeps a list of places for each.
//
// A place is filed under its character, and under the openings of that and the next two. It also
// has a signature for each, which tells a little about the characters around it. A pattern only
// asks for traits that are shared by every character that its slot accepts. So a list has every
// match, along with some places that only look like one.

import masks
import ./forms
import ./keyboard { Letters }
import ./keystrokes { ending_of, opening_of, vowel_of }
import ./pattern { Slot }
import ./syllable
import ./titles { block_size }

part proofs/buckets

const character_buckets = 12_288
pub const bucket_count = character_buckets + (1 << 15)

// A unit's bucket, and below that a byte for its tag. The bucket is the same for syllables whose
// endings start with the same keystroke. The tag has a group in its high five bits, and a kind of
// vowel in its low three. A syllable is in its opening's group.
type Traits = u32 where it < character_buckets << 8

const vowel_bits: u32 = 0b111

// The groups after those of the openings.
const vowel_group = syllable.opening_count
const first_other_group = vowel_group + 1
const separator_group = 31

const traits = all_traits()

type TraitsTable { of: [Traits; 1 << 16] }
  claim every unit in 0..1 << 16 { are_traits_of(@of[unit], unit) }

fn all_traits() -> TraitsTable {
  var all: [Traits; 1 << 16] = [0; 1 << 16]
  for unit in 0..1 << 16 { all[unit] = traits_of(u16(unit)) }

  TraitsTable { of: all }
}

fn traits_of(unit: u16) -> Traits {
  claim are_traits_of(result, unit)

  if syllable.is_syllable(unit) {
    ending = syllable.ending_of(unit)
    bucket = unit - syllable.first_syllable - ending + first_key_of_ending(ending)
    tag = (syllable.opening_of(unit) << 3) | kind_of_vowel(syllable.vowel_of(unit))
    return (u32(bucket) << 8) | tag
  }

  c = Char.of(unit) else '\0'
  tag = if unit == titles.separator {
    separator_group << 3
  } else if c is 'ㅏ'..='ㅣ' {
    vowel_group << 3
  } else if c is 'ㄱ'..='ㅎ' and Letters { opening: c, vowel: 'ㅏ' }.syllable() is some(first) {
    Int(syllable.opening_of(u16(Int(first)))) << 3
  } else {
    (first_other_group << 3) + Int(unit) * 9 % ((separator_group - first_other_group) << 3)
  }

  bucket = syllable.count + unit % (character_buckets - syllable.count)
  (u32(bucket) << 8) | u8(tag)
}

table first_key_of_ending(ending: u16) -> u16 {
  3      => 1   // ㄳ
  5..=6  => 4   // ㄵ and ㄶ
  9..=15 => 8   // ㄺ to ㅀ
  18     => 17  // ㅄ
  else   => ending
}

// Vowels that start with the same key are of one kind, and so are some of the rarer ones.
table kind_of_vowel(vowel: u16) -> u8 {
  0       => 0  // ㅏ
  4       => 1  // ㅓ
  8..=11  => 2  // ㅗ to ㅚ
  13..=16 => 3  // ㅜ to ㅟ
  18..=19 => 4  // ㅡ and ㅢ
  20      => 5  // ㅣ
  1 or 5  => 6  // ㅐ and ㅔ
  else    => 7
}

pub type Bucket = Int where 0 <= it < bucket_count

inline fn group_of(tag: u32) -> u32 { (tag >> 3) & 31 }

inline fn openings_bucket(first: u32, second: u32, third: u32) -> u32 {
  claim character_buckets <= result < bucket_count

  character_buckets + ((group_of(first) << 10) | (group_of(second) << 5) | group_of(third))
}

// A signature has what the bucket doesn't tell. The most telling bits are the highest, since a
// posting list only has room for some. Both begin with a group that has lost its lowest bit, and a
// vowel.
inline fn signature(group_tag: u32, vowel_tag: u32, rest: u32) -> u32 {
  ((group_tag & 0xf0) << 24) | ((vowel_tag & vowel_bits) << 25) | (rest >> 7)
}

// `previous` is a hash of the unit before the place, and `next` is the tag of the one after it.
inline fn character_signature(previous: u32, next: u32) -> u32 { signature(next, next, previous) }

inline fn openings_signature(first: u32, second: u32, third: u32, fourth: u32) -> u32 {
  signature(fourth, third, ((first & vowel_bits) << 29) | ((second & vowel_bits) << 26))
}

inline fn hash_of(unit: u16) -> u32 { u32(unit) *% 0x9e37_79b1 }

// A place's signatures reach three units past it.
const reach = 3
pub const step = block_size - reach

// Where `step` places in a row are filed, in one of the two kinds of bucket. A place is only filed
// if its bit is set in `lanes`.
pub data Filings { lanes: u64, buckets: [LaneBucket; block_size], signatures: [u32; block_size] }

type LaneBucket = u32 where it < bucket_count

// Returns where the places from `at` on are filed by their characters, and by their openings. No
// bucket takes in a separator.
pub inline fn filings(units: [u16], at: Size) -> (Filings, Filings) {
  require at + block_size <= units.size

  claim result.0.are_for(units, at, false) and result.1.are_for(units, at, true)

  block = units[at..at + block_size]
  var tags: [Traits; block_size + reach] = [0; block_size + reach]
  var hashes = [u32(0); block_size + 1]
  for k in 0..block_size { tags[k] = traits.of[block[k]] }

  hashes[0] = if at == 0 { 0 } else { hash_of(units[at - 1]) }
  for k in 0..block_size { hashes[k + 1] = hash_of(block[k]) }
  prove every k in 0..block_size { tags[k] == traits_at(units, at + k) }
  prove every k in 0..block_size { hashes[k] == hash_before(units, at + k) }

  var own_buckets: [LaneBucket; block_size] = [0; block_size], own_signatures = [u32(0); block_size]
  var run_buckets: [LaneBucket; block_size] = [0; block_size], run_signatures = [u32(0); block_size]
  for k in 0..block_size {
    invariant every i in 0..min(k, step) {
      own_buckets[i] == bucket_for(units, at + i, false)
        and own_signatures[i] == signature_at(units, at + i, false)
        and run_buckets[i] == bucket_for(units, at + i, true)
        and run_signatures[i] == signature_at(units, at + i, true)
    }

    own_buckets[k] = tags[k] >> 8
    own_signatures[k] = character_signature(hashes[k], tags[k + 1])
    run_buckets[k] = openings_bucket(tags[k], tags[k + 1], tags[k + 2])
    run_signatures[k] = openings_signature(tags[k], tags[k + 1], tags[k + 2], tags[k + 3])
  }

  inside = masks.bitmask_x64(k => block[k] != titles.separator)
  owned = inside & (u64.max_value() >> reach)
  runs = owned & (inside >> 1) & (inside >> 2)

  (
    Filings { lanes: owned, buckets: own_buckets, signatures: own_signatures },
    Filings { lanes: runs, buckets: run_buckets, signatures: run_signatures },
  )
}

// Wherever a pattern matches, the place `offset` units on is filed in `bucket`, and has the bits of
// `signature` that are set in `known`.
pub data Probe { offset: Size, bucket: Bucket, signature: u32, known: u32 }

// The tag of a slot's units, and which of its bits they all share. Past the pattern, none is known.
data Tag { bits: u32 = 0, known: u32 = 0 }

// Visits each probe that finds all of a pattern's matches. A very short pattern may have none.
pub inline fn each_probe(slots: [Slot], visit: fn(Probe)) {
  var second = Tag {}, third = Tag {}, fourth = Tag {}
  for offset, slot in reverse slots {
    invariant second == tag_at(slots, offset)
      and third == tag_at(slots, offset + 1)
      and fourth == tag_at(slots, offset + 2)

    first = tag_of(slot)
    if has_one_bucket(slot) {
      probe = character_probe(offset, slots[max(offset - 1, 0)], slot, second)
      prove probe.is_for(slots)
      visit(probe)
    }

    if offset + 3 <= slots.size {
      probe = openings_probe(offset, first, second, third, fourth)
      prove probe.is_for(slots)
      visit(probe)
    }

    (second, third, fourth) = (first, second, third)
  }
}

inline fn tag_of(slot: Slot) -> Tag {
  has_one_kind = ((traits.of[slot.first] ^ traits.of[slot.last]) & vowel_bits) == 0
  Tag { bits: traits.of[slot.typed], known: if has_one_kind { 0xff } else { 0xf8 } }
}

inline fn has_one_bucket(slot: Slot) -> Bool {
  traits.of[slot.first] == traits.of[slot.typed] == traits.of[slot.last]
}

// At an offset of 0, `previous` is ignored.
inline fn character_probe(offset: Size, previous: Slot, slot: Slot, next: Tag) -> Probe {
  is_previous_known = offset > 0 and previous.first == previous.typed == previous.last
  Probe {
    offset,
    bucket: traits.of[slot.typed] >> 8,
    signature: character_signature(hash_of(previous.typed), next.bits),
    known: character_signature(if is_previous_known { 0xffff_ffff } else { 0 }, next.known),
  }
}

inline fn openings_probe(offset: Size, first: Tag, second: Tag, third: Tag, fourth: Tag) -> Probe {
  Probe {
    offset,
    bucket: openings_bucket(first.bits, second.bits, third.bits),
    signature: openings_signature(first.bits, second.bits, third.bits, fourth.bits),
    known: openings_signature(first.known, second.known, third.known, fourth.known),
  }
}

// Whether a pattern that matches at `at` is found by the probe.
pub spec fn Probe.finds(self, units: [u16], at: Int) -> Bool {
  place = at + @offset
  is_filed(units, place, @bucket)
    and ((signature_at(units, place, is_run(@bucket)) ^ @signature) & @known) == 0
}

// Every character that a slot accepts has the traits that its probe asks for, so a probe misses no
// match.
pub proof fn a_probe_finds_every_match(probe: Probe, slots: [Slot], units: [u16], at: Int) {
  require probe.is_for(slots), pattern.has_no_space(slots), pattern.fits(slots, units, at)

  claim probe.finds(units, at)

  if is_run(probe.bucket) {
    openings_probe_finds(slots, probe.offset, units, at)
  } else {
    character_probe_finds(slots, probe.offset, units, at)
  }
}
