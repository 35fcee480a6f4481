// Judges what one guest types for others to see, which mustn't be able to control their terminals.

// The text is 1 to `max_length` characters, and all of them are printable.
pub fn is_printable(text: Str, max_length: Int) -> Bool {
  // It can't end the line that it's on, go back over it or begin an escape sequence.
  claim if result {
    every byte in text.bytes { byte >= ' ' and byte != 0x7f }
  }

  prove every at in 0..text.size { text[at] >= 128 or utf8_chars(text).has(text[at]) } by {
    ascii_is_a_char(text, at)
  }

  1 <= text.char_count() <= max_length
    and text.char_list().all(char => not char.is_unsafe_to_print())
}

proof fn ascii_is_a_char(text: Str, at: Int) {
  require 0 <= at < text.size
  claim text[at] >= 128 or utf8_chars(text).has(text[at])

  if text[at] < 128 { utf8_chars_cut(text, at) }
}
