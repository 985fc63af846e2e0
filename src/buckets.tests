import random
import ./titles { Titles }
import /tests/support/plain
import /tests/support/samples
import /tests/support/typist

fn filed_places(title: Str) -> List<(Int, Int, u32)> {
  var all = Titles(keeps_marks: true), filed = List<(Int, Int, u32)>()
  all.add(title)
  for at in 0..all.size() by step {
    (own, runs) = filings(all.units, at)
    for kind in [own, runs] {
      for k in 0..block_size {
        if ((kind.lanes >> k) & 1) == 1 {
          filed.push((at + k, kind.buckets[k], kind.signatures[k]))
        }
      }
    }
  }

  filed
}

// Whether the title is filed wherever the slots' probes look for it, `start` units in.
fn is_found(title: Str, slots: [Slot], start: Int = 0) -> Bool {
  filed = filed_places(title)
  var is_everywhere = true
  each_probe(slots, probe => {
    is_here = filed.any(((at, bucket, signature)) => {
      at == start + probe.offset
        and bucket == probe.bucket
        and ((signature ^ probe.signature) & probe.known) == 0
    })

    if not is_here { is_everywhere = false }
  })

  is_everywhere
}

test "every probe finds everything that a query's last character may become" {
  set_time_limit(120s)
  for c in (samples.every_char(0x3131, 0x3163) + samples.every_char(0xac00, 0xd7a3)).chars {
    slots = (pattern.parse("a{c}") else panic("it isn't blank")).patterns[0]
    slot = slots[slots.size - 1]
    for unit in List.filled_by(slot.last - slot.first + 1, k => slot.first + u16(k))
        + [slot.typed] {
      expect is_found(Text.from_utf16([unit, unit, unit, unit]), [slot, slot, slot, slot])
    }
  }
}

test "nothing is filed under a separator" {
  expect filed_places("cdef").map(((at, _, _)) => at) == [0, 1, 2, 3, 0, 1]
}

test "every probe finds a title whose syllables are typed in full or by their openings" (
  seed: u32,
) {
  var rng = random.new(seed), title = "", typed = ""
  for _ in 0..6 {
    opening = rng.below(19)
    c = plain.char(0xac00 + 588 * opening + rng.below(588))
    title.push_char(c)
    typed.add(if rng.below(3) == 0 { typist.openings[opening] } else { "{c}" })
  }

  slots = (pattern.parse(typed) else panic("it isn't blank")).patterns[0]
  start = rng.below(130)
  expect is_found("x".repeat(start) + title, slots, start)
}
