// Says which posting lists a place in a title is filed in, and which ones a pattern can look in.
//
// A place is filed under its character, and under the openings of that and the next two. It also
// has a signature for each, which tells a little about the characters around it. A pattern only
// asks for traits that are shared by every character that its slot accepts. So a list has every
// match, along with some places that only look like one.

import ./keyboard { Letters }
import ./pattern { Slot }
import ./syllable
import ./titles

const character_keys = 12_288
pub const key_count = character_keys + (1 << 15)

// `tag` has a group in its high five bits, and a kind of vowel in its low three. A syllable is in
// its opening's group. `key` is the same for syllables whose endings start with the same key.
data Traits { key: CharacterKey, tag: u8 }

type CharacterKey = u16 where it < character_keys

const vowel_bits: u8 = 0b111

// The groups after those of the openings.
const vowel_group = syllable.opening_count
const first_other_group = vowel_group + 1
const separator_group = 31

const traits: [Traits; 1 << 16] = all_traits()

fn all_traits() -> [Traits; 1 << 16] {
  var all = [Traits { key: 0, tag: 0 }; 1 << 16]
  for unit in 0..1 << 16 { all[unit] = traits_of(u16(unit)) }
  all
}

fn traits_of(unit: u16) -> Traits {
  if syllable.is_syllable(unit) {
    ending = syllable.ending_of(unit)
    return Traits {
      key: unit - syllable.first_syllable - ending + first_key_of_ending(ending),
      tag: u8(syllable.opening_of(unit) << 3) | kind_of_vowel(syllable.vowel_of(unit)),
    }
  }

  c = Char.of(unit) else '\0'
  tag = if unit == titles.separator {
    separator_group << 3
  } else if c is 'ㅏ'..='ㅣ' {
    vowel_group << 3
  } else if c is 'ㄱ'..='ㅎ' and Letters { opening: c, vowel: 'ㅏ' }.syllable() is some(first) {
    Int(syllable.opening_of(u16(Int(first)))) << 3
  } else {
    (first_other_group << 3) + Int(unit) * 9 % ((separator_group - first_other_group) << 3)
  }

  Traits { key: syllable.count + unit % (character_keys - syllable.count), tag: u8(tag) }
}

table first_key_of_ending(ending: u16) -> u16 {
  3      => 1   // ㄳ
  5..=6  => 4   // ㄵ and ㄶ
  9..=15 => 8   // ㄺ to ㅀ
  18     => 17  // ㅄ
  else   => ending
}

// Vowels that start with the same key are of one kind, and so are some of the rarer ones.
table kind_of_vowel(vowel: u16) -> u8 {
  0       => 0  // ㅏ
  4       => 1  // ㅓ
  8..=11  => 2  // ㅗ to ㅚ
  13..=16 => 3  // ㅜ to ㅟ
  18..=19 => 4  // ㅡ and ㅢ
  20      => 5  // ㅣ
  1 or 5  => 6  // ㅐ and ㅔ
  else    => 7
}

// The traits of the units from some place on, with the nearest in the highest bits.
data Following { groups: u32 = 0, vowels: u32 = 0 }

inline fn Following.after(self, tag: u8) -> Following {
  Following {
    groups: (u32(tag >> 3) << 27) | (@groups >> 5),
    vowels: (u32(tag & vowel_bits) << 29) | (@vowels >> 3),
  }
}

inline fn Following.openings_key(self) -> Key { character_keys + Int(@groups >> 17) }

// A signature has what the key doesn't tell. The most telling bits are the highest, since a posting
// list only has room for some. This one has the next unit's group and vowel, and then `previous`,
// which is a hash of the unit before the place.
inline fn Following.character_signature(self, previous: u32) -> u32 {
  ((@groups <<% 5) & 0xf000_0000) | ((@vowels >> 1) & 0x0e00_0000) | (previous >> 7)
}

// This one has the fourth unit's group and the third's vowel, and then the vowels from the first.
inline fn Following.openings_signature(self) -> u32 {
  ((@groups <<% 15) & 0xf000_0000) | ((@vowels <<% 2) & 0x0e00_0000) | (@vowels >> 7)
}

inline fn hash_of(unit: u16) -> u32 { u32(unit) *% 0x9e37_79b1 }

pub type Key = Int where 0 <= it < key_count

// Visits each place twice, from the last to the first, with a key and a signature. The last
// argument is false if the key takes in a separator, so that nothing should be filed.
pub inline fn each_in_titles(units: [u16], visit: fn(Size, Key, u32, Bool)) {
  var following = Following {}, separators: u8 = 0xff
  for at in reverse 0..units.size {
    Traits { key, tag } = traits[units[at]]
    following = following.after(tag)
    separators = (separators <<% 1) | u8(units[at] == titles.separator)
    previous = hash_of(units[max(at - 1, 0)])
    visit(at, key, following.character_signature(previous), (separators & 1) == 0)
    visit(at, following.openings_key(), following.openings_signature(), (separators & 0b111) == 0)
  }
}

// Wherever a pattern matches, the place `offset` units on is filed under `key`, and has the bits of
// `signature` that are set in `known`.
pub data Probe { offset: Size, key: Key, signature: u32, known: u32 }

// Visits each probe that finds all of a pattern's matches. A very short pattern may have none.
pub inline fn each_probe(slots: [Slot], visit: fn(Probe)) {
  var following = Following {}, known = Following {}
  for offset, slot in reverse slots {
    (typed, first, last) = (traits[slot.typed], traits[slot.first], traits[slot.last])
    following = following.after(typed.tag)
    known = known.after(if first.tag == last.tag { 0xff } else { ~vowel_bits })

    if typed.key == first.key and typed.key == last.key {
      previous = slots[max(offset - 1, 0)]
      is_previous_known = offset > 0 and previous.first == previous.typed == previous.last
      visit(Probe {
        offset,
        key: typed.key,
        signature: following.character_signature(hash_of(previous.typed)),
        known: known.character_signature(if is_previous_known { u32.max_value() } else { 0 }),
      })
    }

    if offset + 3 <= slots.size {
      visit(Probe {
        offset,
        key: following.openings_key(),
        signature: following.openings_signature(),
        known: known.openings_signature(),
      })
    }
  }
}
