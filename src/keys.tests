import random
import ./pattern
import /tests/plain
import /tests/samples
import /tests/typing

// Whether a title of just these units is filed wherever the slots' probes look for it.
fn is_found(units: [u16], slots: [Slot]) -> Bool {
  var filed = List<(Int, Int, u32)>(), is_everywhere = true
  each_in_titles(units, (at, key, signature, is_filed) => {
    if is_filed { filed.push((at, key, signature)) }
  })

  each_probe(slots, probe => {
    is_here = filed.any(((at, key, signature)) => {
      at == probe.offset and key == probe.key and ((signature ^ probe.signature) & probe.known) == 0
    })

    if not is_here { is_everywhere = false }
  })

  is_everywhere
}

test "every probe finds everything that a query's last character may become" {
  set_time_limit(120s)
  for c in (samples.every_char(0x3131, 0x3163) + samples.every_char(0xac00, 0xd7a3)).chars {
    query = pattern.parse("a{c}") else panic("it isn't blank")
    slot = query.as_typed[query.as_typed.size - 1]
    for unit in List.filled_by(slot.last - slot.first + 1, k => slot.first + u16(k))
        + [slot.typed] {
      expect is_found([unit, unit, unit, unit], [slot, slot, slot, slot])
    }
  }
}

test "nothing is filed under a separator" {
  var filed = List<Int>()
  each_in_titles("ab cde ".to_utf16(), (at, _, _, is_filed) => {
    if is_filed { filed.push(at) }
  })

  expect filed == [5, 4, 3, 3, 1, 0]
}

test "every probe finds a title whose syllables are typed in full or by their openings" (
  seed: u32,
) {
  var rng = random.new(seed), title = "", typed = ""
  for _ in 0..6 {
    opening = rng.below(19)
    c = plain.char(0xac00 + 588 * opening + rng.below(588))
    title.push_char(c)
    typed.add(if rng.below(3) == 0 { typing.openings[opening] } else { "{c}" })
  }

  expect is_found(title.to_utf16(), (pattern.parse(typed) else panic("it isn't blank")).as_typed)
}
