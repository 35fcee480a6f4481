// The state that all connections share. A change runs on a draft, so if it fails or panics, the
// hall stays as it was and the other connections carry on.
//
// This file has the claims on every change, arrivals and departures, and the band's beat. Asks,
// calls, the outboxes and talk each have a part.
import rate_limit { Window, WindowLimit }
import shared_state { SharedState, Table, Tx, Visitor }
import tasks
import ./ask { Ask, Asks }
import ./call { Call, Cue, Tally, call_stays_open, judge, open_call, warning_beats }
import ./dance { Dance }
import ./figure { Step }
import ./floor { Floor, Promise, has_started_again, is_one_beat_on, keeps_places, only_departs }
import ./lines { Lines, Role }
import ./printable { is_printable }
import ./programme { Programme }
import ./refusal { Refusal }
import ./view

part asking, calling, outbox, talking

pub shared port Shared = SharedState<Hall>

// The band's speed, as a percentage of each tune's usual one.
pub type Tempo = Int where 25 <= it <= 400

type Guest {
  outbox: Outbox = Outbox {},
  tally: Tally = Tally(),
  remarks_made: Window = Window(),
  asks_received: Window = Window(),
}

fn Guest.visit_tables(edit self, edit visitor: Visitor) { @outbox.talk.visit(edit visitor) }

pub type Hall {
  pub readonly floor: Floor,
  pub readonly programme: Programme,
  tempo: Tempo,
  beat_began: MonotonicTime,
  guests: Table<Text, Guest> = Table(),
  pub readonly asks: Asks = Asks(),
  remarks_made: Window = Window(),  // This counts those of guests who have gone home, too.
}
  // Only the band moves anyone. Whatever a guest does, the same dancers or their stand-ins are in
  // the same places, on the same beat of the same dance.
  claim every method except [play_beat] {
    keeps_places(old @floor, @floor)
      and @floor.beat == old @floor.beat
      and @beat_began == old @beat_began
      and @tempo == old @tempo
  }
  // Only by sitting or going home does a player lose their place, or their turn to come in.
  claim every method except [play_beat, sit, exit] {
    identical(@floor.lines, old @floor.lines) and (old @floor.waiting).is_prefix_of(@floor.waiting)
  }
  // Nobody is put on the floor without joining, asking to dance or saying yes.
  claim every method except [
    play_beat,
    sit,
    exit,
    join,
    join_if_sitting,
    accept,
    ask,
    ask_anyone,
    say_yes,
  ] { @floor.waiting == old @floor.waiting }
  // Only a yes makes a promise, and only the band or a departure ends one.
  claim every method except [play_beat, sit, exit, accept, ask, ask_anyone, say_yes] {
    @floor.promises == old @floor.promises
  }
  // An ask doesn't outlast either of its guests, or a promise that either of them makes.
  claim every each in @asks.standing {
    is_free(self, each.from) and if each.to is some(to) { is_free(self, to) }
  }
  claim every method except [ask, ask_anyone] { has_no_new_asks(old self, self) }
  claim every method except [enter, exit] { has_same_guests(old self, self) }
  // Nobody can score with any step but their own, in the figure that's being called.
  claim every name: Text {
    step_owed(self, name) is none or step_owed(self, name) == step_for(@floor, name)
  }
  // Points only come from answers, and only the caller cues those.
  claim every method except [answer, exit] { has_same_points(old self, self) }
  claim every method except [play_beat, give_call] {
    every name: Text { not is_cued_anew(old self, self, name) }
  }
  // Only the band, or a dancer's own answer or departure, takes away their chance to score.
  claim every method except [play_beat, give_call, close_call, answer, sit, exit] {
    every name: Text { step_owed(self, name) == step_owed(old self, name) }
  }

spec fn has_same_guests(before: Hall, after: Hall) -> Bool {
  every name: Text { after.guests.has(name) == before.guests.has(name) }
}

pub fn Hall.new(tempo: Tempo, now: MonotonicTime) -> Hall {
  programme = Programme()
  Hall { floor: Floor(programme.playing), programme, tempo, beat_began: now }
}

fn Hall.visit_tables(edit self, edit visitor: Visitor) {
  @guests.visit_with_rows(edit visitor, Guest.visit_tables)
  @asks.visit_tables(edit visitor)
}

pub fn new(tempo: Tempo) -> SharedState<Hall> {
  shared_state.new(Hall(tempo, Clock.monotonic()), Hall.visit_tables)
}

// Makes any change but an answer or a departure. Whatever `change` calls, method or not, it has to
// be proved to leave everyone's points alone.
pub fn change_hall<R: Owned, E>(change: fn(edit Hall, edit Tx) -> R fails E) -> R {
  shared_state.change(Shared, (hall, tx) => {
    claim has_same_points(old hall, hall)

    change(edit hall, edit tx)
  })
}

pub fn answer_call(name: Str, step: Step, now: MonotonicTime) -> Text {
  shared_state.change(Shared, (hall, _) => {
    claim others_keep_points(old hall, hall, name)
    claim points_of(hall, name) >= points_of(old hall, name)

    hall.answer(name, step, now)
  })
}

pub fn exit_hall(name: Str) {
  shared_state.change(Shared, (hall, tx) => {
    claim others_keep_points(old hall, hall, name) and not hall.guests.has(name)

    hall.exit(edit tx, name)
  })
}

// Lets a guest in, unless someone here already has that name.
pub fn Hall.enter(edit self, name: Str) -> Bool {
  claim result == not (old @guests).has(name)
  claim every other: Text {
    @guests.has(other) == (other == name or (old @guests).has(other))
  }

  if @guests.has(name) { return false }
  @guests.put(name, Guest {})
  true
}

pub fn Hall.exit(edit self, edit tx: Tx, name: Str) {
  claim only_departs(old @floor, @floor, name)
  claim not @guests.has(name)
  claim others_keep_points(old self, self, name)
  claim every other: Text {
    other == name or step_owed(self, other) == step_owed(old self, other)
  }

  _ = @sit(edit tx, name)
  @lapse_asks_of(edit tx, name)
  @asks.forget(name, @guests.keys())
  @guests.remove(name)
}

fn Hall.guest_names(self) -> List<Text> {
  claim every name: Text { result.has(name) == @guests.has(name) }

  @guests.keys()
}

pub fn Hall.describe_guests(self) -> Text { "Here tonight: {@guests.keys().sorted().join(", ")}" }

// Takes a guest onto the floor, and returns the reply.
pub fn Hall.join(edit self, name: Str) -> Text {
  claim @floor.waiting
    == old @floor.waiting + if (old @floor).part_of(name) is :watching { [name] } else { [] }

  @join_if_sitting(name) else fail Refusal.joined_already
}

// Returns what to tell this guest, or none if they were on the floor already.
fn Hall.join_if_sitting(edit self, name: Str) -> Text? {
  claim @floor.waiting
    == old @floor.waiting + if (old @floor).part_of(name) is :watching { [name] } else { [] }

  if not @floor.arrive(name) { return none }
  wait = @beat_length() * (@floor.dance.frames.size - @floor.beat)
  welcome = "You'll come in at an end of the lines in about {wait.ms().ceil_div(1000)} s.\n"
    + "Till then, practice: when you're told NOW, enter the [key] from the call."

  // They'll hear the rest of any count that's under way, so they need its call.
  if open_call(@floor.dance, @floor.beat) is some(call) and @floor.beat < call.start {
    @guests.at_to_edit(name).tally.hear(:practice(call.figure.step()))
    return "{welcome}\n{call.heading()}"
  }

  welcome
}

// Takes a guest off the floor, and returns the reply.
pub fn Hall.sit(edit self, edit tx: Tx, name: Str) -> Text {
  claim only_departs(old @floor, @floor, name)
  claim every other: Text {
    other == name or step_owed(self, other) == step_owed(old self, other)
  }

  if @floor.promised_to(name) is some(other) {
    @tell(edit tx, other, "{name} can't dance with you after all.")
  }

  part = @floor.part_of(name)
  @floor.depart(name)
  @asks.end_from(name)
  @guests.at_to_edit(name).tally.excuse()
  if part is :dancing(ones, _) {
    for other in @floor.lines.players_in(ones, ones + 2) {
      @tell(edit tx, other, "{name} has left your set, and a stand-in steps in.")
    }
  }

  match part {
    :watching => "You're sitting already."
    :waiting => "You sit back down."
    :standing_out | :dancing(_, _) => "You sit down, and a stand-in takes your place."
  }
}

// Puts a new dance on the programme, and returns how many are ahead of it.
pub fn Hall.request(edit self, edit tx: Tx, dance: Dance) -> Int {
  ahead = @programme.request(dance)
  news = "Coming up: {view.billing(dance.card)}"
  for name in @guests.keys() {
    if name != dance.card.composer { @tell(edit tx, name, news) }
  }

  ahead
}

pub fn Hall.beat_length(self) -> Duration {
  claim never panics
  claim 125ms <= result <= 3400ms

  @floor.dance.card.tune.beat * 100 / @tempo
}

pub fn Hall.play_beat(edit self, edit tx: Tx, now: MonotonicTime) {
  // A panic here would stop the band. The one exception is running out of ids, after 2^63 couples.
  claim never panics except [Lines.new_couple]
  claim terminates

  // Until the tune is over, the dance goes on by one beat, and nothing else on the floor changes.
  claim if not (old @floor).is_on_last_beat() { is_one_beat_on(old @floor, @floor) }
  claim if (old @floor).is_on_last_beat() {
    has_started_again(old @floor, @floor) and identical(@floor.dance, @programme.playing)
  }

  claim @beat_began == now and @tempo == old @tempo

  // Each dancer is cued for their step when its call is first made, and at no other time.
  claim every name: Text {
    if is_calling(@floor) and @guests.has(name) {
      step_owed(self, name) == step_for(@floor, name)
    } else {
      not is_cued_anew(old self, self, name)
    }
  }

  // The band leaves a call open until its figure's first beat is over.
  claim if open_call(old @floor.dance, old @floor.beat) is some(call)
      and old @floor.beat < call.start {
    every name: Text { step_owed(self, name) == step_owed(old self, name) }
  }

  @beat_began = now
  if open_call(@floor.dance, @floor.beat)?.start == @floor.beat { @close_call(edit tx) }

  proof call_stays_open(@floor.dance, @floor.beat)
  if @floor.is_on_last_beat() {
    @settle_asks(edit tx)
    @programme.move_on()
    @floor.start_again(@programme.playing)
    @announce(edit tx)
  } else {
    @floor.next_beat()
  }

  if open_call(@floor.dance, @floor.beat) is some(call) { @give_call(edit tx, call) }
}

fn Hall.announce(edit self, edit tx: Tx) {
  claim identical(@floor, old @floor) and identical(@programme, old @programme)

  for name in @guest_names() {
    invariant has_same_guests(old self, self)

    @tell(edit tx, name, view.announcement(@floor, name))
    if @needs_a_partner(name) { @tell(edit tx, name, "Type ask to find a partner.") }
  }
}
