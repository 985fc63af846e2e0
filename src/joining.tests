import /tests/support/plain
import /tests/support/samples

test "text that was split is joined in one pass, wherever its blocks end" {
  for offset in 0..64 {
    text = "x".repeat(offset) + "한글 닭".repeat(9)
    expect join_letters(splitting.split(text)) == (text, false)
  }
}

test "a text is joined the same way wherever it's cut" (seed: u32, size: u8) {
  text = samples.mixed_text(seed, size)
  for bytes in [1, 2, 7, 50] { expect join_in_pieces(text, bytes) == plain.join(text) }
}
