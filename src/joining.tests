test "text that was split is joined in one pass, wherever its blocks end" {
  for offset in 0..64 {
    text = "x".repeat(offset) + "한글 닭".repeat(9)
    expect join_letters(splitting.split(text)) == (text, false)
  }
}
