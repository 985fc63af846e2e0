// Says which posting lists a place in a title is filed in, and which ones a pattern can look in.
//
// A place is filed under its character, and under the openings of that and the next two. It also
// has a signature for each, which tells a little about the characters around it. A pattern only
// asks for traits that are shared by every character that its slot accepts. So a list has every
// match, along with some places that only look like one.

import masks
import ./keyboard { Letters }
import ./pattern { Slot }
import ./syllable
import ./titles { Titles, block_size }

const character_keys = 12_288
pub const key_count = character_keys + (1 << 15)

// A unit's key, and below that a byte for its tag. The key is the same for syllables whose endings
// start with the same keystroke. The tag has a group in its high five bits, and a kind of vowel in
// its low three. A syllable is in its opening's group.
type Traits = u32 where it < character_keys << 8

const vowel_bits: u32 = 0b111

// The groups after those of the openings.
const vowel_group = syllable.opening_count
const first_other_group = vowel_group + 1
const separator_group = 31

const traits: [Traits; 1 << 16] = all_traits()

fn all_traits() -> [Traits; 1 << 16] {
  var all: [Traits; 1 << 16] = [0; 1 << 16]
  for unit in 0..1 << 16 { all[unit] = traits_of(u16(unit)) }
  all
}

fn traits_of(unit: u16) -> Traits {
  if syllable.is_syllable(unit) {
    ending = syllable.ending_of(unit)
    key = unit - syllable.first_syllable - ending + first_key_of_ending(ending)
    tag = (syllable.opening_of(unit) << 3) | kind_of_vowel(syllable.vowel_of(unit))
    return (u32(key) << 8) | tag
  }

  c = Char.of(unit) else '\0'
  tag = if unit == titles.separator {
    separator_group << 3
  } else if c is 'ㅏ'..='ㅣ' {
    vowel_group << 3
  } else if c is 'ㄱ'..='ㅎ' and Letters { opening: c, vowel: 'ㅏ' }.syllable() is some(first) {
    Int(syllable.opening_of(u16(Int(first)))) << 3
  } else {
    (first_other_group << 3) + Int(unit) * 9 % ((separator_group - first_other_group) << 3)
  }

  key = syllable.count + unit % (character_keys - syllable.count)
  (u32(key) << 8) | u8(tag)
}

table first_key_of_ending(ending: u16) -> u16 {
  3      => 1   // ㄳ
  5..=6  => 4   // ㄵ and ㄶ
  9..=15 => 8   // ㄺ to ㅀ
  18     => 17  // ㅄ
  else   => ending
}

// Vowels that start with the same key are of one kind, and so are some of the rarer ones.
table kind_of_vowel(vowel: u16) -> u8 {
  0       => 0  // ㅏ
  4       => 1  // ㅓ
  8..=11  => 2  // ㅗ to ㅚ
  13..=16 => 3  // ㅜ to ㅟ
  18..=19 => 4  // ㅡ and ㅢ
  20      => 5  // ㅣ
  1 or 5  => 6  // ㅐ and ㅔ
  else    => 7
}

pub type Key = Int where 0 <= it < key_count

inline fn group_of(tag: u32) -> u32 { (tag >> 3) & 31 }

inline fn openings_key(first: u32, second: u32, third: u32) -> u32 {
  character_keys + ((group_of(first) << 10) | (group_of(second) << 5) | group_of(third))
}

// A signature has what the key doesn't tell. The most telling bits are the highest, since a posting
// list only has room for some. Both begin with a group that has lost its lowest bit, and a vowel.
inline fn signature(group_tag: u32, vowel_tag: u32, rest: u32) -> u32 {
  ((group_tag & 0xf0) << 24) | ((vowel_tag & vowel_bits) << 25) | (rest >> 7)
}

// `previous` is a hash of the unit before the place, and `next` is the tag of the one after it.
inline fn character_signature(previous: u32, next: u32) -> u32 { signature(next, next, previous) }

inline fn openings_signature(first: u32, second: u32, third: u32, fourth: u32) -> u32 {
  signature(fourth, third, ((first & vowel_bits) << 29) | ((second & vowel_bits) << 26))
}

inline fn hash_of(unit: u16) -> u32 { u32(unit) *% 0x9e37_79b1 }

// A place's signatures reach three units past it.
const reach = 3
const step = block_size - reach

// Visits each place with each key that it's filed under, and its signature there. A key's places
// come in order. No key takes in a separator.
pub inline fn each_in_titles(all: Titles, visit: fn(Size, Key, u32)) {
  var tags = [u32(0); block_size + reach], hashes = [u32(0); block_size + 1]
  var own_keys = [u32(0); block_size], run_keys = [u32(0); block_size]
  var own_signatures = [u32(0); block_size], run_signatures = [u32(0); block_size]
  for at in 0..all.size() by step {
    units = all.units[at..at + block_size]
    for k in 0..block_size { tags[k] = traits[units[k]] }

    hashes[0] = hashes[step]
    for k in 0..block_size { hashes[k + 1] = hash_of(units[k]) }
    for k in 0..block_size {
      own_keys[k] = tags[k] >> 8
      own_signatures[k] = character_signature(hashes[k], tags[k + 1])
      run_keys[k] = openings_key(tags[k], tags[k + 1], tags[k + 2])
      run_signatures[k] = openings_signature(tags[k], tags[k + 1], tags[k + 2], tags[k + 3])
    }

    inside = masks.bitmask_x64(k => units[k] != titles.separator)
    owned = inside & (u64.max_value() >> reach)
    each_lane(owned, k => visit(at + k, own_keys[k], own_signatures[k]))
    each_lane(
      owned & (inside >> 1) & (inside >> 2),
      k => visit(at + k, run_keys[k], run_signatures[k]),
    )
  }
}

inline fn each_lane(mask: u64, visit: fn(Int)) {
  var lanes = mask
  while lanes != 0 {
    visit(masks.first_set_bit(lanes))
    lanes = masks.clear_first_set_bit(lanes)
  }
}

// Wherever a pattern matches, the place `offset` units on is filed under `key`, and has the bits of
// `signature` that are set in `known`.
pub data Probe { offset: Size, key: Key, signature: u32, known: u32 }

// The tag of a slot's units, and which of its bits they all share. Past the pattern, none is known.
data Tag { bits: u32 = 0, known: u32 = 0 }

// Visits each probe that finds all of a pattern's matches. A very short pattern may have none.
pub inline fn each_probe(slots: [Slot], visit: fn(Probe)) {
  var second = Tag {}, third = Tag {}, fourth = Tag {}
  for offset, slot in reverse slots {
    (typed, low, high) = (traits[slot.typed], traits[slot.first], traits[slot.last])
    first = Tag { bits: typed, known: if ((low ^ high) & vowel_bits) == 0 { 0xff } else { 0xf8 } }

    if typed == low and typed == high {
      previous = slots[max(offset - 1, 0)]
      is_previous_known = offset > 0 and previous.first == previous.typed == previous.last
      visit(Probe {
        offset,
        key: typed >> 8,
        signature: character_signature(hash_of(previous.typed), second.bits),
        known: character_signature(if is_previous_known { 0xffff_ffff } else { 0 }, second.known),
      })
    }

    if offset + 3 <= slots.size {
      visit(Probe {
        offset,
        key: openings_key(first.bits, second.bits, third.bits),
        signature: openings_signature(first.bits, second.bits, third.bits, fourth.bits),
        known: openings_signature(first.known, second.known, third.known, fourth.known),
      })
    }

    (second, third, fourth) = (first, second, third)
  }
}
