// Rewrites a long text in pieces, on all cores.

import parallel

// A piece is small enough that what it becomes is still in the cache when it's checked as UTF-8.
pub const piece_size = 64 * 1024

// Below this, threads cost more than they save.
pub const min_size = 4 * piece_size

// While one batch of pieces is being rewritten, the one before it is copied to the result.
const batch_size = 24

// Rewrites each piece of about `size` bytes, and returns the results as one text. `growth` is the
// most that `rewrite_piece` multiplies a text's size by.
pub fn rewrite(text: Str, size: Size, growth: Int, rewrite_piece: pure fn(Str) -> Text) -> Text {
  all = cut(text, size)
  var batches = List.filled(2, List<Text>()), out = ""
  out.reserve(growth * text.size)
  _ = batches.pipeline(
    all.size.ceil_div(batch_size),
    (number, edit batch) => {
      batch = parallel.map(all.chunk_up_to(number, batch_size), piece => rewrite_piece(piece))
      true
    },
    (_, edit batch) => {
      for piece in batch { out.add(piece) }
    },
  )

  out
}

// No piece ends inside a character, or between letters that could be joined.
fn cut(text: Str, size: Size) -> List<Str> {
  require size > 0

  var all = List<Str>(), rest = text
  while not rest.is_empty() {
    var end = min(size, rest.size)
    while not rest.is_boundary(end) or may_join_previous(rest[end..]) { end += 1 }
    all.push(rest[..end])
    rest = rest[end..]
  }

  all
}

fn may_join_previous(text: Str) -> Bool {
  text.bytes.decode_char(0) is some((c, _)) and c is '\u{1161}'..='\u{11c2}'
}
