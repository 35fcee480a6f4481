// How what a guest says reaches the rest of the hall.
part of hall

pub const max_words_length = 200
const room_for_talk = 1000  // This is two lines from each guest of a full hall.
const missed_notice: Text = "You've fallen behind, and missed some talk.\n"

pub type Words = Text where is_printable(it, max_words_length)

// A line of talk in an outbox. It comes after the first `at` bytes of that outbox's text.
pub data Remark { line: Frozen<Text>, at: Size }

// Passes a guest's words on to everyone else, and returns the reply.
pub fn Hall.say(edit self, edit tx: Tx, name: Str, words: Words) -> Text {
  line = Frozen.of("{name} says: {words}\n")
  for other in @guest_names() {
    if other != name { @tell_of_talk(edit tx, other, line) }
  }

  "You say: {words}"
}

// Talk never counts toward falling behind, or one guest could drive the others out by talking
// faster than they can read. A guest who has no room for more misses it, and is told so once.
fn Hall.tell_of_talk(edit self, edit tx: Tx, name: Str, line: Frozen<Text>) {
  edit outbox = @guests.at_to_edit(name).outbox
  count = outbox.talk.size()
  if outbox.is_last or count > room_for_talk { return }
  told = if count < room_for_talk { line } else { Frozen.of(missed_notice) }
  outbox.talk.put(count, Remark { line: told, at: outbox.text.size })
  tx.wake_all(news_for(name))
}

// Visits the talk and the rest of the text, in the order that they happened.
pub fn Outbox.each_piece<E>(self, visit: fn(Str) fails E) {
  var done = 0
  for number in 0..@talk.size() {
    remark = @talk.at(number)
    visit(@text.value[done..remark.at])
    visit(remark.line.value)
    done = remark.at
  }

  visit(@text.value[done..])
}
