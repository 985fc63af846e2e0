// Rewrites a long text in pieces, on all cores.

import parallel

// A piece is small enough that what it becomes is still in the cache when it's checked as UTF-8.
pub const piece_size = 64 * 1024

// Below this, threads cost more than they save.
pub const min_size = 4 * piece_size

// While one batch of pieces is being rewritten, the one before it is copied to the result.
const batch_size = 24

// The characters that each piece has to become.
pub spec data Expected { parts: List<List<Int>> }

// Rewrites each piece, and returns the results as one text, which should fit in `room` bytes.
// `rewrite_piece` never has to fail, but only with `E` can a claim leave out calls that don't
// return.
internal fn rewrite<E>(
  all: [Str],
  room: Size,
  expected: ProofOnly<Expected>,
  rewrite_piece: pure fn(Str) -> Text fails E,
) -> Text fails E {
  proved require expected.parts.size == all.size
  proved require every i in 0..all.size {
    if rewrite_piece(all[i]) returns text { utf8_chars(text) == expected.parts[i] }
  }

  claim if succeeds { utf8_chars(result) == concatenated(expected.parts, all.size) }

  var batches = List.filled(2, List<Text>()), out = ""
  out.reserve(room)
  _ = batches.pipeline(
    all.size.ceil_div(batch_size),
    (number, edit batch) => {
      batch = parallel.map(all.chunk_up_to(number, batch_size), piece => rewrite_piece(piece))
      prove number * batch_size < all.size
      prove batch.size == min(batch_size, all.size - number * batch_size)
      prove every i in 0..batch.size {
        utf8_chars(batch[i]) == expected.parts[number * batch_size + i]
      }

      true
    },
    (_number, edit batch) => {
      invariant utf8_chars(out)
        == concatenated(expected.parts, min(_number * batch_size, expected.parts.size))

      prove batch.size == min(batch_size, expected.parts.size - _number * batch_size)
      prove every i in 0..batch.size {
        utf8_chars(batch[i]) == expected.parts[_number * batch_size + i]
      }

      for _at, piece in batch {
        invariant utf8_chars(out) == concatenated(expected.parts, _number * batch_size + _at)

        proof utf8_chars_join(out, piece)
        prove concatenated(expected.parts, _number * batch_size + _at + 1)
          == utf8_chars(out) + utf8_chars(piece)
        out.add(piece)
      }
    },
  )

  out
}

// The first `count` parts, one after another.
pub spec fn concatenated(parts: [List<Int>], count: Int) -> [Int] {
  if count <= 0 {
    []
  } else {
    concatenated(parts, count - 1) + (parts.get(count - 1) else [])
  }
}

// Whether the pieces make up the text, and none begins with a letter that could join the one
// before.
pub spec fn is_cut(text: [u8], all: [Str]) -> Bool {
  concatenated(chars_of(all), all.size) == utf8_chars(text)
    and every i in 1..all.size { starts_afresh(all[i]) }
}

pub spec fn chars_of(all: [Str]) -> List<List<Int>> { all.map(piece => utf8_chars(piece)) }

pub spec fn starts_afresh(piece: [u8]) -> Bool {
  not 0x1161 <= (utf8_chars(piece).first() else 0) <= 0x11c2
}

// Cuts the text into pieces of about `size` bytes. No piece ends inside a character, or between
// letters that could be joined.
pub fn cut(text: Str, size: Size) -> List<Str> {
  require size > 0

  claim is_cut(text, result)

  var all = List<Str>(), rest = text
  while not rest.is_empty() {
    invariant concatenated(chars_of(all), all.size) + utf8_chars(rest) == utf8_chars(text)
    invariant all.is_empty() or rest.is_empty() or starts_afresh(rest)
    decreases rest.size

    var end = min(size, rest.size)
    while end < rest.size and (not rest.is_boundary(end) or may_join_previous(rest[end..])) {
      end += 1
    }

    proof utf8_chars_cut(rest, end)
    all.push(rest[..end])

    rest = rest[end..]
  }

  all
}

fn may_join_previous(text: Str) -> Bool {
  claim text.is_empty() or result == not starts_afresh(text)

  text.bytes.decode_char(0) is some((c, _)) and c is '\u{1161}'..='\u{11c2}'
}
