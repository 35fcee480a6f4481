// The caller's calls, and how an answer to one is judged.
import ./dance { Dance }
import ./figure { Dancer, Figure, Step, beats_per_bar }

// A call comes this many beats before its figure, and is open until one beat into it. The shortest
// figure has four beats, so only one call is ever open.
pub const warning_beats = 3

// `start` is the beat of the tune that the figure begins on.
pub data Call { figure: Figure, start: Int }

spec fn start_of(dance: Dance, at: Int) -> Int {
  dance.card.figures.first_items(max(at, 0)).sum(figure => figure.bars()) * beats_per_bar
}

spec fn is_call_for(call: Call?, dance: Dance, at: Int) -> Bool {
  call is some(open)
    and dance.card.figures.get(at) == open.figure
    and open.start == start_of(dance, at)
}

pub fn open_call(dance: Dance, beat: Int) -> Call? {
  claim never panics

  // Each figure's call is open for its own four beats, and there are no other calls.
  claim every at in 0..dance.card.figures.size {
    if 0 <= start_of(dance, at) - beat <= warning_beats { is_call_for(result, dance, at) }
  }

  claim if result is some(call) {
    0 <= call.start - beat <= warning_beats
      and any at in 0..dance.card.figures.size { is_call_for(call, dance, at) }
  }

  claim if result is some(call) { 0 <= call.start < dance.frames.size - 1 }

  var start = 0
  for figure in dance.card.figures {
    if start - warning_beats <= beat <= start { return Call { figure, start } }
    start += figure.beats()
  }

  none
}

// A call stays open until its figure has begun.
pub proof fn call_stays_open(dance: Dance, beat: Int) {
  claim if open_call(dance, beat) is some(call) and beat < call.start {
    open_call(dance, beat + 1) == call
  }
}

// What the caller says on this beat.
pub fn Call.words(self, beat: Int) -> Text {
  match @start - beat {
    0 => "   NOW"
    1 => "   1"
    2 => "   2"
    else => @heading()
  }
}

pub fn Call.heading(self) -> Text { ">> {@figure.notation()}  [{@figure.step().key}]" }

// What a call wants of one guest.
pub type Cue = step(Step, has_kept_hands: Bool) | stand_still | practice(Step)

pub fn Call.cue_for(self, dance: Dance, dancer: Dancer) -> Cue {
  if not @figure.is_danced_by(dancer) { return :stand_still }
  has_kept_hands = @start > 0 and dance.frames[@start - 1].is_holding(dancer)
  :step(@figure.step(), has_kept_hands)
}

pub table Timing | points: Int | remark: Str {
  too_soon       | 0           | "Wait for it!"
  early          | 1           | "A bit early."
  on_the_beat    | 3           | "On the beat!"
  late           | 1           | "A bit late."
  too_late       | 0           | "Too late."
}

const kept_hands_bonus = 1

// `lateness` is the time since the figure began, which is negative before it does.
pub fn judge(lateness: Duration, beat: Duration) -> Timing {
  claim (result.points > 0) == (0s - beat <= lateness <= beat)

  if lateness < 0s - beat { return :too_soon }
  if lateness > beat { return :too_late }
  if lateness < 0s - beat / 3 { :early } else if lateness > beat / 3 { :late } else { :on_the_beat }
}

// One guest's score, and the call that they have yet to answer.
pub type Tally {
  pub readonly points: Int = 0,
  pub readonly streak: Int = 0,
  pub readonly best_streak: Int = 0,
  pub readonly cue: Cue? = none,
}
  claim every method except [answer] { @points == old @points }

pub fn Tally.new() -> Tally { Tally {} }

pub fn Tally.hear(edit self, cue: Cue) { @cue = cue }

// Lets a guest off the open call.
pub fn Tally.excuse(edit self) { @cue = none }

// Closes the open call. Returns true if the guest should have danced to it and didn't answer.
pub fn Tally.close(edit self) -> Bool {
  has_missed = @cue.take() is some(:step(_, _))
  if has_missed { @streak = 0 }
  has_missed
}

// Returns the reply. An answer that is far too soon is forgiven, and any other is the guest's only
// try at that call.
pub fn Tally.answer(edit self, step: Step, timing: Timing) -> Text {
  claim (@points > old @points)
    == (timing.points > 0 and old @cue is some(:step(wanted, _)) and wanted == step)
  claim @points == old @points or (@points > old @points and @cue is none)

  cue = @cue else return "There's no call for you to answer just now."
  if timing is :too_soon { return timing.remark }
  @cue = none
  match cue {
    :practice(wanted) => if step == wanted {
      "{timing.remark} (practice)"
    } else {
      "It was {wanted.name}. (practice)"
    }
    :stand_still => {
      @streak = 0
      "Oops, that one wasn't for you."
    }
    :step(wanted, _) if step != wanted or timing is :too_late => {
      @streak = 0
      if step == wanted { timing.remark } else { "Oops, it was {wanted.name}." }
    }
    :step(_, has_kept_hands) => {
      gain = timing.points + if has_kept_hands { kept_hands_bonus } else { 0 }
      @points += gain
      @streak += 1
      @best_streak = max(@best_streak, @streak)
      bonus = if has_kept_hands { " hand in hand" } else { "" }
      "{timing.remark} +{gain}{bonus} (score {@points}, {@streak} in a row)"
    }
  }
}
