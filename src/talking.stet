// How what a guest says reaches the rest of the hall.
part of hall

pub const max_words_length = 200
const room_for_talk = 1000
const missed_notice: Text = "You've fallen behind, and missed some talk.\n"

// The longest remark is 820 bytes, so the hall's limit leaves time for all other news at 2,000
// bytes a second.
const guest_talk_limit = WindowLimit { n: 5, per: 10s }
const hall_talk_limit = WindowLimit { n: 20, per: 10s }

pub table TalkRefusal | advice: Str {
  too_fast            | "You're talking too fast. Try again in a moment."
  too_noisy           | "The hall is too noisy. Try again in a moment."
}

pub type Words = Text where is_printable(it, max_words_length)

// A line of talk in an outbox. It comes after the first `at` bytes of that outbox's text.
pub data Remark { line: Frozen<Text>, at: Size }

// This guest has been told the line, after all else, unless they're so far behind that they miss
// it. Nothing else about them has changed.
spec fn has_heard(before: Guest, after: Guest, line: Str) -> Bool {
  (was, now) = (before.outbox, after.outbox)
  count = was.talk.size()
  if was.is_last or count > 1000 { return identical(after, before) }
  identical(after, Guest { ..before, outbox: Outbox { ..was, talk: now.talk } })
    and now.talk.get(count) is some(remark)
    and remark.line.value == (if count < 1000 { line } else { missed_notice })
    and remark.at == was.text.size
    and every number: Size {
      number == count or identical(now.talk.get(number), was.talk.get(number))
    }
}

// Passes a guest's words on to everyone else, and returns the reply.
pub fn Hall.say(edit self, edit tx: Tx, name: Str, words: Words, now: MonotonicTime) -> Text {
  proved require every byte in words.bytes { byte >= ' ' and byte != 0x7f }
  require @guests.has(name)

  // A remark is refused just when either limit is used up, and then nobody hears it or counts it.
  claim fails
    == ((old @guests).at(name).remarks_made.remaining(guest_talk_limit, now) == 0
      or (old @remarks_made).remaining(hall_talk_limit, now) == 0)
  claim if fails { identical(self, old self) }

  // Everyone else hears one line, which begins with the speaker's name, and nothing else happens.
  claim every other: Text {
    if succeeds and other != name and (old @guests).has(other) {
      has_heard((old @guests).at(other), @guests.at(other), "{name} says: {words}\n")
    }
  }

  claim identical(@guests.at(name), Guest {
    ..(old @guests).at(name),
    remarks_made: @guests.at(name).remarks_made,
  })

  claim identical(self, Hall { ..old self, guests: @guests, remarks_made: @remarks_made })

  if @guests.at(name).remarks_made.remaining(guest_talk_limit, now) == 0 {
    fail TalkRefusal.too_fast
  }

  if @remarks_made.remaining(hall_talk_limit, now) == 0 { fail TalkRefusal.too_noisy }

  line = Frozen.of("{name} says: {words}\n")
  names = Set.of(@guest_names())  // With a Set, the proof knows that nobody is told twice.
  for listener in names {
    invariant has_same_guests(old self, self)
    invariant every other: Text {
      if other != name and names.has(other) and not _rest.has(other) {
        has_heard((old @guests).at(other), @guests.at(other), line.value)
      } else {
        identical(@guests.get(other), (old @guests).get(other))
      }
    }

    if listener != name { @tell_of_talk(edit tx, listener, line) }
  }

  _ = @guests.at_to_edit(name).remarks_made.try_take(guest_talk_limit, now)
  _ = @remarks_made.try_take(hall_talk_limit, now)
  "You say: {words}"
}

// Talk never counts toward falling behind, or one guest could drive the others out by talking
// faster than they can read. A guest who has no room for more misses it, and is told so once.
fn Hall.tell_of_talk(edit self, edit tx: Tx, name: Str, line: Frozen<Text>) {
  claim has_heard((old @guests).at(name), @guests.at(name), line.value)
  claim every other: Text {
    other == name or identical(@guests.get(other), (old @guests).get(other))
  }

  edit outbox = @guests.at_to_edit(name).outbox
  count = outbox.talk.size()
  if outbox.is_last or count > room_for_talk { return }
  told = if count < room_for_talk { line } else { Frozen.of(missed_notice) }
  outbox.talk.put(count, Remark { line: told, at: outbox.text.size })
  tx.wake_all(news_for(name))
}

// Visits the talk and the rest of the text, in the order that they happened.
pub fn Outbox.each_piece<E>(self, visit: fn(Str) fails E) {
  var done = 0
  for number in 0..@talk.size() {
    remark = @talk.at(number)
    visit(@text.value[done..remark.at])
    visit(remark.line.value)
    done = remark.at
  }

  visit(@text.value[done..])
}
