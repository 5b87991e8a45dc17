import ./helpers { most_chars }

expect narrowed("ｏｐｅｎ　１２") == "open 12"
expect narrowed("ｅ\u{301}") == "e\u{301}"

test "every character is narrowed as Unicode's NFKC has it" {
  for c in most_chars() { expect narrowed("{c}") == unicode.nfkc("{c}") }
}
