// How each figure is called, and how the answers are judged and scored.
part of hall

const leaders_shown = 10

// The step that the open call has for this guest, if they're in a set and it names them.
spec fn step_for(floor: Floor, name: Str) -> Step? {
  call = try open_call(floor.dance, floor.beat)
  if floor.part_of(name) is :dancing(_, dancer) and call.figure.is_danced_by(dancer) {
    call.figure.step()
  } else {
    none
  }
}

// The step that this guest can still score with.
spec fn step_owed(hall: Hall, name: Str) -> Step? {
  if hall.guests.get(name)?.tally.cue is some(:step(step, _)) { step } else { none }
}

spec fn is_cued_anew(before: Hall, after: Hall, name: Str) -> Bool {
  step_owed(after, name) is not none and step_owed(after, name) != step_owed(before, name)
}

// A call is first made on this beat.
spec fn is_calling(floor: Floor) -> Bool {
  open_call(floor.dance, floor.beat) is some(call) and floor.beat == call.start - warning_beats
}

// Those who are sitting or standing out are left in peace, so that they can compose.
fn Hall.give_call(edit self, edit tx: Tx, call: Call) {
  proved require open_call(@floor.dance, @floor.beat) == call

  // Each dancer is cued for their step when its call is first made, and at no other time.
  claim every name: Text {
    if is_calling(@floor) and @guests.has(name) {
      step_owed(self, name) == step_for(@floor, name)
    } else {
      not is_cued_anew(old self, self, name)
    }
  }

  claim if not is_calling(@floor) {
    every name: Text { step_owed(self, name) == step_owed(old self, name) }
  }

  words = call.words(@floor.beat)
  is_new = @floor.beat == call.start - warning_beats
  names = @guest_names()
  for at, name in names {
    invariant has_same_guests(old self, self)
    invariant every other: Text {
      if is_new and names[..at].has(other) {
        step_owed(self, other) == step_for(@floor, other)
      } else {
        not is_cued_anew(old self, self, other)
      }
    }

    invariant every other: Text {
      is_new or step_owed(self, other) == step_owed(old self, other)
    }

    cue: Cue = match @floor.part_of(name) {
      :watching | :standing_out => continue
      :waiting => :practice(call.figure.step())
      :dancing(_, dancer) => call.cue_for(@floor.dance, dancer)
    }

    if is_new { @guests.at_to_edit(name).tally.hear(cue) }
    @tell(edit tx, name, words)
  }
}

fn Hall.close_call(edit self, edit tx: Tx) {
  claim every name: Text { step_owed(self, name) is none }

  names = @guest_names()
  for at, name in names {
    invariant has_same_guests(old self, self)
    invariant every other: Text { step_owed(self, other) is none or names[at..].has(other) }

    if @guests.at_to_edit(name).tally.close() { @tell(edit tx, name, "Missed that one!") }
  }
}

spec fn points_of(hall: Hall, name: Str) -> Int { hall.guests.get(name)?.tally.points else 0 }

spec fn has_same_points(before: Hall, after: Hall) -> Bool {
  every name: Text { points_of(after, name) == points_of(before, name) }
}

spec fn others_keep_points(before: Hall, after: Hall, name: Str) -> Bool {
  every other: Text {
    other == name or points_of(after, other) == points_of(before, other)
  }
}

// The figure that's being called begins within one beat of `now`.
spec fn is_near_the_beat(hall: Hall, now: MonotonicTime) -> Bool {
  call = open_call(hall.floor.dance, hall.floor.beat) else return false
  beat = hall.floor.dance.card.tune.beat * 100 / hall.tempo
  beats_to_go = call.start - hall.floor.beat
  beat * (beats_to_go - 1) <= now - hall.beat_began <= beat * (beats_to_go + 1)
}

// The figure that's being called is still more than a beat away.
spec fn is_too_soon(hall: Hall, now: MonotonicTime) -> Bool {
  call = open_call(hall.floor.dance, hall.floor.beat) else return false
  beat = hall.floor.dance.card.tune.beat * 100 / hall.tempo
  now - hall.beat_began < beat * (call.start - hall.floor.beat - 1)
}

// Judges a guest's answer to the open call, and returns the reply.
pub fn Hall.answer(edit self, name: Str, step: Step, now: MonotonicTime) -> Text {
  claim (points_of(self, name) > points_of(old self, name))
    == (step_owed(old self, name) is some(wanted)
      and step == wanted
      and is_near_the_beat(old self, now))
  claim points_of(self, name) == points_of(old self, name)
    or (points_of(self, name) > points_of(old self, name) and step_owed(self, name) is none)
  claim if is_too_soon(old self, now) { step_owed(self, name) == step_owed(old self, name) }
  claim every other: Text {
    other == name or identical(@guests.get(other), (old @guests).get(other))
  }

  call = open_call(@floor.dance, @floor.beat) else return "Wait for the next call."
  lateness = now - @beat_began - @beat_length() * (call.start - @floor.beat)
  timing = judge(lateness, @beat_length())
  @guests.at_to_edit(name).tally.answer(step, timing)
}

// Lists the leaders, and then the viewer if they aren't among them.
pub fn Hall.describe_scores(self, viewer: Str) -> Text {
  ranking = @guests.keys().sorted().sorted_by(name => -@guests.at(name).tally.points)
  var rows = List<Text>()
  for at, name in ranking {
    if at < leaders_shown or name == viewer {
      rows.push(view.score(at + 1, name, @guests.at(name).tally))
    }
  }

  rows.join("\n")
}
