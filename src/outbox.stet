// What waits to be sent to each guest, and what happens when there's no room for more. Only a
// guest's own task writes to their socket, so a slow reader never holds up the band. That task
// takes the whole outbox once it has sent the last one, and then all of the room is free again.
part of hall

// An outbox has three kinds of room. The limits on talk and asks bound how fast those come, but not
// how much piles up while the last outbox is being sent. If they shared the room for news, other
// guests could still fill it, and so drive out one who is reading.
// - News bounds what the hall keeps for a guest. One who has no room for a line is dropped.
// - Asks by name are news, but this much of them isn't counted. It's over nine minutes of them.
// - Talk never drops anyone, since what doesn't fit is missed. This is over eight minutes of it.
const room_for_news = 16 << 10  // In bytes
const room_for_asks = 40 << 10  // In bytes
const room_for_talk = 1000      // In lines

const dropped_notice: Text = "You fell too far behind the band.\n"
const missed_notice: Text = "You've fallen behind, and missed some talk.\n"
const news_added = tasks.Notify.new()

// A change copies each row that it edits, so the text and the talk are shared between copies.
// Otherwise, talk in a full hall would copy more than the speaker's memory limit allows.
pub data Outbox {
  text: Frozen<Text> = Frozen.of(""),   // This is everything but talk.
  size_of_asks: Size = 0,               // This much of the text is asks.
  talk: Table<Size, Remark> = Table(),  // These are numbered from 0, in the order they were said.
  is_last: Bool = false,                // The guest is dropped once this has been sent.
}

// A line of talk in an outbox. It comes after the first `at` bytes of that outbox's text.
pub data Remark { line: Frozen<Text>, at: Size }

// Queues a line of news for a guest, or drops them if there's no room for it.
fn Hall.tell(edit self, edit tx: Tx, name: Str, line: Str, is_ask: Bool = false) {
  edit outbox = @guests.at_to_edit(name).outbox
  if outbox.is_last { return }
  if is_ask { outbox.size_of_asks += line.size + 1 }
  room = room_for_news + min(outbox.size_of_asks, room_for_asks)
  outbox.is_last = outbox.text.size + line.size > room
  news = if outbox.is_last { dropped_notice } else { "{line}\n" }
  outbox.text.edit_value(text => text.add(news))
  tx.wake_all(news_for(name))
}

// Queues a line of talk for a guest. One who has no room for more misses it, and is told so once.
fn Hall.tell_of_talk(edit self, edit tx: Tx, name: Str, line: Frozen<Text>) {
  claim has_heard((old @guests).at(name), @guests.at(name), line.value)
  claim every other: Text {
    other == name or identical(@guests.get(other), (old @guests).get(other))
  }

  edit outbox = @guests.at_to_edit(name).outbox
  count = outbox.talk.size()
  if outbox.is_last or count > room_for_talk { return }
  told = if count < room_for_talk { line } else { Frozen.of(missed_notice) }
  outbox.talk.put(count, Remark { line: told, at: outbox.text.size })
  tx.wake_all(news_for(name))
}

// This guest has been told the line, after all else, unless they're so far behind that they miss
// it. Nothing else about them has changed.
spec fn has_heard(before: Guest, after: Guest, line: Str) -> Bool {
  (was, now) = (before.outbox, after.outbox)
  count = was.talk.size()
  if was.is_last or count > 1000 { return identical(after, before) }
  identical(after, Guest { ..before, outbox: Outbox { ..was, talk: now.talk } })
    and now.talk.get(count) is some(remark)
    and remark.line.value == (if count < 1000 { line } else { missed_notice })
    and remark.at == was.text.size
    and every number: Size {
      number == count or identical(now.talk.get(number), was.talk.get(number))
    }
}

// The key that is woken when something is added to this guest's outbox.
pub fn news_for(name: Str) -> tasks.Notify { news_added.derive_from_text(name) }

pub fn Hall.has_news(self, name: Str) -> Bool {
  outbox = @guests.at(name).outbox
  not outbox.text.is_empty() or not outbox.talk.is_empty()
}

pub fn Hall.take_outbox(edit self, name: Str) -> Outbox {
  replace(edit @guests.at_to_edit(name).outbox, Outbox {})
}

// Visits the talk and the rest of the text, in the order that they happened.
pub fn Outbox.each_piece<E>(self, visit: fn(Str) fails E) {
  var done = 0
  for number in 0..@talk.size() {
    remark = @talk.at(number)
    visit(@text.value[done..remark.at])
    visit(remark.line.value)
    done = remark.at
  }

  visit(@text.value[done..])
}
