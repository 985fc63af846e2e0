import ./joining
import ./splitting
import /tests/plain
import /tests/samples

test "a text is rewritten the same way wherever it's cut" (seed: u32, size: u8) {
  text = samples.mixed_text(seed, size)
  for bytes in [1, 2, 7, 50] {
    expect rewrite(text, bytes, 3, piece => splitting.split(piece)) == plain.split(text)
    expect rewrite(text, bytes, 1, piece => joining.join(piece)) == plain.join(text)
  }
}
