// How what a guest says reaches the rest of the hall.
part of hall

pub const max_words_length = 200

pub type Words = Text where is_printable(it, max_words_length)

// Passes a guest's words on to everyone else, and returns the reply.
pub fn Hall.say(edit self, edit tx: Tx, name: Str, words: Words) -> Text {
  line = "{name} says: {words}"
  for other in @guest_names() {
    if other != name { @tell(edit tx, other, line) }
  }

  "You say: {words}"
}
