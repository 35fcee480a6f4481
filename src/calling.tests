// A player who knows only what they've been told. `groups` are the words that they dance for.
data Listener { has_joined: Bool = false, groups: List<Text> = [], next_step: Step? = none }

// Acts on one line from the hall. Returns a step if it's time to dance one.
fn Listener.hear(edit self, line: Str) -> Step? {
  if line.starts_with("==") { @groups = [] }
  if line.cut_text("Dance for: ").1 is some(groups) {
    @groups = ["circle", "wheel"]
    for group in groups.trim_suffix(".").split_text(", ") { @groups.push(group) }
  }

  if line.strip_prefix(">> ") is some(call) and @groups.has(call.cut(' ').0) {
    @next_step = Step.from_answer(call[call.size - 2..call.size - 1])
  }

  if line == "   NOW" { @next_step.take() } else { none }
}

type Beats = Int where 1 <= it <= 80
type Event = beats(Beats) | join(Player) | sit(Player) | hang_up(Player)
type Evening = List<Event> where it.size <= 24

test "those who do as they're told always score, whoever comes and goes" (events: Evening) {
  now = Clock.monotonic()
  var hall = Hall(100, now), tx = Tx.for_test(), listeners = Map<Text, Listener>()
  for event in [Event.join(:ann), :beats(40)] + events + [:beats(80)] {
    before = (hall.floor.beat, hall.floor.frame())
    match event {
      :beats(count) => for _ in 0..count {
        hall.play_beat(edit tx, now)
        for name in listeners.keys() {
          for line in hall.take_outbox(name).text.lines() {
            expect not line.contains("Missed")
            step = listeners[name].hear(line) else continue
            expect hall.answer(name, step, now).starts_with("On the beat! +")
            expect not hall.answer(name, step, now).contains("+")
          }
        }
      }
      :join(player) => {
        expect hall.enter(player.name) == not listeners.has(player.name)
        _ = hall.join(player.name) catch :joined_already {}
        listeners.get_or_insert(player.name, Listener {}).has_joined = true
      }
      :sit(player) => if listeners.has(player.name) {
        _ = hall.sit(edit tx, player.name)
        listeners[player.name] = Listener {}
      }
      :hang_up(player) => if listeners.swap_remove(player.name) is not none {
        hall.exit(edit tx, player.name)
      }
    }

    if event is not :beats(_) { expect (hall.floor.beat, hall.floor.frame()) == before }
    on_floor = hall.floor.lines.players_in(0, hall.floor.lines.couples.size) + hall.floor.waiting
    expect on_floor.sorted() == listeners.keys().filter(name => listeners[name].has_joined).sorted()
  }
}

test "a run carries on when a player leaves their place to keep a promise" {
  now = Clock.monotonic()
  var hall = Hall(100, now), tx = Tx.for_test(), ann = Listener {}, run = 0
  expect hall.enter("Ann") and hall.enter("Bob")
  _ = hall.join("Ann")
  for beat in 0..150 {  // The lines change after 40 beats, and again after 80.
    hall.play_beat(edit tx, now)
    if beat == 60 {
      _ = hall.ask(edit tx, "Ann", "Bob", :robin, now)
      _ = hall.say_yes(edit tx, "Bob", "Ann")
    }

    for line in hall.take_outbox("Ann").text.lines() {
      step = ann.hear(line) else continue
      run += 1
      expect hall.answer("Ann", step, now).ends_with(", {run} in a row)")
    }
  }

  expect hall.floor.lines.partner_of("Ann") == "Bob" and run > 4  // The march has four figures.
}

test "whenever a guest joins, each NOW they hear is for a call that they can answer" {
  now = Clock.monotonic()
  var hall = Hall(100, now), tx = Tx.for_test(), called: Step? = none
  expect hall.enter("Ann")
  if each(false, true) { _ = hall.join("Ann") }
  hall.play(80 + each(0..72))  // The reel has short figures and long ones.
  _ = hall.sit(edit tx, "Ann")
  _ = hall.take_outbox("Ann")

  var heard = hall.join("Ann")
  while hall.floor.part_of("Ann") is :waiting {
    for line in heard.lines() {
      if line.starts_with(">> ") {
        called = Step.from_answer(line[line.size - 2..line.size - 1])
      }

      if line == "   NOW" {
        expect called.take().map(step => hall.answer("Ann", step, now)) == "On the beat! (practice)"
      }
    }

    hall.play_beat(edit tx, now)
    heard = hall.take_outbox("Ann").text
  }

  // Nor is a call made to them and then never counted in.
  expect called is none
}

test "the scores show the leaders, and the viewer" {
  var hall = Hall(100, Clock.monotonic())
  for number in 10..25 { expect hall.enter("P{number}") }
  expect hall.describe_scores("P10").lines().size == 10
  expect hall.describe_scores("P22").lines().last() == " 13. P22          0 points, best run 0"
}
