import /tests/support/plain
import /tests/support/samples

test "a text is split the same way wherever it's cut" (seed: u32, size: u8) {
  text = samples.mixed_text(seed, size)
  for bytes in [1, 2, 7, 50] { expect split_in_pieces(text, bytes) == plain.split(text) }
}
