// How what a guest says reaches the rest of the hall.
part of hall

pub const max_words_length = 200

// The longest remark is 820 bytes, so the hall's limit leaves time for all other news at 2,000
// bytes a second.
const guest_talk_limit = WindowLimit { n: 5, per: 10s }
const hall_talk_limit = WindowLimit { n: 20, per: 10s }

pub type Words = Text where is_printable(it, max_words_length)

// Passes a guest's words on to everyone else, and returns the reply.
pub fn Hall.say(edit self, edit tx: Tx, name: Str, words: Words, now: MonotonicTime) -> Text {
  proved require every byte in words.bytes { byte >= ' ' and byte != 0x7f }
  require @guests.has(name)

  // A remark is refused just when either limit is used up, and then nobody hears it or counts it.
  claim fails
    == ((old @guests).at(name).remarks_made.remaining(guest_talk_limit, now) == 0
      or (old @remarks_made).remaining(hall_talk_limit, now) == 0)
  claim if fails { identical(self, old self) }

  // Everyone else hears one line, which begins with the speaker's name, and nothing else happens.
  claim every other: Text {
    if succeeds and other != name and (old @guests).has(other) {
      has_heard((old @guests).at(other), @guests.at(other), "{name} says: {words}\n")
    }
  }

  claim identical(@guests.at(name), Guest {
    ..(old @guests).at(name),
    remarks_made: @guests.at(name).remarks_made,
  })

  claim identical(self, Hall { ..old self, guests: @guests, remarks_made: @remarks_made })

  if @guests.at(name).remarks_made.remaining(guest_talk_limit, now) == 0 { fail Refusal.too_fast }

  if @remarks_made.remaining(hall_talk_limit, now) == 0 { fail Refusal.too_noisy }

  line = Frozen.of("{name} says: {words}\n")
  names = Set.of(@guest_names())  // With a Set, the proof knows that nobody is told twice.
  for listener in names {
    invariant has_same_guests(old self, self)
    invariant every other: Text {
      if other != name and names.has(other) and not _rest.has(other) {
        has_heard((old @guests).at(other), @guests.at(other), line.value)
      } else {
        identical(@guests.get(other), (old @guests).get(other))
      }
    }

    if listener != name { @tell_of_talk(edit tx, listener, line) }
  }

  _ = @guests.at_to_edit(name).remarks_made.try_take(guest_talk_limit, now)
  _ = @remarks_made.try_take(hall_talk_limit, now)
  "You say: {words}"
}
