test "a length is counted in characters, and not in bytes" {
  letter = each("a", "é", "🎻")
  expect is_printable(letter, 3) and is_printable(letter.repeat(3), 3)
  expect not is_printable("", 3) and not is_printable(letter.repeat(4), 3)
}

test "nothing that moves the cursor, ends a line or turns text around is printable" {
  control = each("\t", "\n", "\r", "\u{8}", "\u{1b}", "\u{7f}", "\u{85}", "\u{2028}", "\u{202e}")
  expect not is_printable("a{control}b", 3)
}
