// Judges what one guest types for others to see, which mustn't be able to control their terminals.

// The text is 1 to `max_length` characters, and all of them are printable.
pub fn is_printable(text: Str, max_length: Int) -> Bool {
  1 <= text.char_count() <= max_length
    and text.char_list().all(char => not char.is_unsafe_to_print())
}
