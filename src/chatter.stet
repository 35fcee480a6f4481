// How what a guest says reaches the rest of the hall.
part of hall

pub const max_words_length = 200
const room_for_talk = 1000  // This is two lines from each guest of a full hall.
const missed_notice = "You've fallen behind, and missed some talk.\n"

pub type Words = Text where is_printable(it, max_words_length)

// Passes a guest's words on to everyone else, and returns the reply.
pub fn Hall.say(edit self, edit tx: Tx, name: Str, words: Words) -> Text {
  line = Frozen.of("{name} says: {words}\n")
  for other in @guest_names() {
    if other != name { @tell_of_talk(edit tx, other, line) }
  }

  "You say: {words}"
}

// Talk never counts toward falling behind, or one guest could drive the others out by talking
// faster than they can read. A guest who has no room for more misses it, and is told so once.
fn Hall.tell_of_talk(edit self, edit tx: Tx, name: Str, line: Frozen<Text>) {
  edit outbox = @guests.at_to_edit(name).outbox
  if outbox.is_last or outbox.talk_count > room_for_talk { return }
  outbox.lines.push_back(
    if outbox.talk_count < room_for_talk { line } else { Frozen.of(missed_notice) }
  )
  outbox.talk_count += 1
  tx.wake_all(news_for(name))
}
