test "an ask is read in any case, and the asker is the lark unless they say otherwise" {
  expect parse_ask(each("bob", "Bob as lark")) == ("Bob", :lark)
  expect parse_ask("bOB  AS Robin") == ("Bob", :robin)
  expect parse_ask("robin") == ("Robin", :lark) and parse_ask("as as robin") == ("As", :robin)
}

test "an ask with a malformed name or role isn't read" {
  expect parse_ask(each("Zoë", "(Isla)", "abcdefghijklm", "\u{1b}[2J as robin")) is none
  expect parse_ask(each("Bob as piper", "Bob as", "Bob robin", "as robin", "Bob as robin now"))
    is none
}
