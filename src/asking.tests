// Compares the hall with a plain model of asks and promises. The model doesn't work out where the
// couples go when the lines change. It checks the new lines, and then takes them as given.
import ./lines { Couple }

data ModelAsk { from: Text, to: Text?, role: Role, changes_seen: Int = 0 }

data Model {
  here: List<Text> = [],
  couples: List<Couple> = [],
  waiting: List<Text> = [],
  asks: List<ModelAsk> = [],
  asked: List<(Text, Text)> = [],
  seconds: Int = 0,
  times_asked: List<(Text, Int)> = [],  // Who was asked by name, and on which second.
  promises: List<(Text, Text)> = [],
  told: List<Text> = [],  // As in "Ann: Your ask has lapsed."
}

fn Model.couple_of(self, name: Str) -> Couple? {
  @couples.first_where(couple => couple.lark == name or couple.robin == name)
}

fn Model.are_partners(self, a: Str, b: Str) -> Bool {
  @couple_of(a) is not none and @couple_of(a) == @couple_of(b)
}

fn Model.is_promised(self, name: Str) -> Bool {
  @promises.any(((lark, robin)) => lark == name or robin == name)
}

// Carries out `ask`, `yes` or `no` with a name, and returns the reply.
fn Model.address(edit self, me: Str, word: Str, them: Str, role: Role = :lark) -> Text {
  theirs =
    @asks.filter(ask => ask.from == them and (ask.to == me or (ask.to is none and word != "no")))
  if not @here.has(them) { return "{them} isn't here." }
  if them == me { return "You can't partner yourself." }
  if word != "ask" and theirs.is_empty() { return "{them} hasn't asked you." }
  if @is_promised(me) { return "You're promised already." }
  if @is_promised(them) { return "{them} is promised already." }
  if word != "no" and @are_partners(me, them) { return "You're partners already." }
  if word == "no" {
    @asks.retain(ask => ask.from != them)
    @told.push("{them}: {me} says no, thank you.")
    return "You turn {them} down."
  }

  if theirs is [ask] { return @promise(me, ask) }
  if @asked.has((me, them)) { return "You've asked {them} already this time through." }
  if @times_asked.count(((name, at)) => name == them and @seconds - at < 10) >= 10 {
    return "{them} has had too many asks. Try again in a moment."
  }

  @times_asked.push((them, @seconds))
  @asked.push((me, them))
  @asks = @asks.filter(ask => ask.from != me) + [ModelAsk { from: me, to: them, role }]
  @told.push("{them}: {me} asks you to dance. Type yes {me} or no {me}.")
  "You've asked {them} to dance."
}

fn Model.ask_anyone(edit self, me: Str) -> Text {
  if @is_promised(me) { return "You're promised already." }
  open = @asks.filter(ask => ask.to is none and ask.from != me and not @are_partners(me, ask.from))
  if open is [oldest, ..] { return @promise(me, oldest) }
  @asks = @asks.filter(ask => ask.from != me) + [ModelAsk { from: me, to: none, role: :lark }]
  "You're looking for a partner."
}

fn Model.promise(edit self, me: Str, taken: ModelAsk) -> Text {
  pair: List<Text> = [taken.from, me]
  for ask in replace(edit @asks, []) {
    if pair.has(ask.from) { continue }
    if ask.to is some(to) and pair.has(to) {
      @told.push("{ask.from}: Your ask has lapsed.")
    } else {
      @asks.push(ask)
    }
  }

  for name in pair {
    if @couple_of(name) is none { @waiting.push_unique(name) }
  }

  (lark, robin) = if taken.role is :lark { (pair[0], pair[1]) } else { (pair[1], pair[0]) }
  @promises.push((lark, robin))
  @told.push("{taken.from}: {lark} and {robin} will dance together next time.")
  "{lark} and {robin} will dance together next time."
}

fn Model.sit(edit self, me: Str) {
  for (lark, robin) in @promises {
    if lark == me { @told.push("{robin}: {me} can't dance with you after all.") }
    if robin == me { @told.push("{lark}: {me} can't dance with you after all.") }
  }

  @promises.retain(((lark, robin)) => lark != me and robin != me)
  @asks.retain(ask => ask.from != me)
  @waiting.retain(name => name != me)
  for edit couple in @couples {
    if couple.lark == me { couple.lark = none }
    if couple.robin == me { couple.robin = none }
  }
}

fn Model.go_home(edit self, me: Str) {
  @sit(me)
  for ask in @asks {
    if ask.to == me { @told.push("{ask.from}: Your ask has lapsed.") }
  }

  @asks.retain(ask => ask.to != me)
  @asked.retain(((from, to)) => from != me and to != me)
  @times_asked.retain(((name, _)) => name != me)
  @here.retain(name => name != me)
}

// The players in the other couple of this one's set, or none if they aren't in a set.
fn neighbors_in(lines: Lines, name: Str) -> List<Text>? {
  other = try lines.neighbors_of((try lines.seat_of(name)).couple)
  lines.players_in(other, other + 1)
}

// `began` is how the lines stood as the time through that has just ended began.
fn Model.change_lines(edit self, began: Lines, now: Lines) {
  before = copy self
  @couples = now.couples
  for (lark, robin) in @promises {
    expect @couples.any(couple => couple.lark == lark and couple.robin == robin)
    expect neighbors_in(now, lark) is not none
    if began.seat_of(lark) is not none or began.seat_of(robin) is not none {
      at = now.seat_of(lark)?.couple else panic("a promised player is missing")
      expect neighbors_in(now, lark)?.size == 0
      expect @couples[at - 1..].all(couple => began.couples.all(was => was.id != couple.id))
    }

    for (gone, chosen) in [(lark, robin), (robin, lark)] {
      for name in @here {
        if before.are_partners(name, gone) and not before.is_promised(name) {
          @told.push("{name}: {gone} has gone to dance with {chosen}.")
        }
      }
    }
  }

  for pair in @waiting.filter(name => not before.is_promised(name)).chunks(2) {
    if pair is [lark, robin] {
      expect @couples.any(couple => couple.lark == lark and couple.robin == robin)
    }
  }

  for edit ask in @asks {
    ask.changes_seen += 1
    if ask.changes_seen == 2 { @told.push("{ask.from}: Your ask has lapsed.") }
  }

  @asks.retain(ask => ask.changes_seen < 2)
  for name in @here {
    was = before.couple_of(name)
    expect (@couple_of(name) is not none) == (was is not none or @waiting.has(name))
    couple = @couple_of(name) else continue
    if was is some(kept) and not @is_promised(name) {
      expect couple.id == kept.id and (couple.lark == name) == (kept.lark == name)
    }

    met = neighbors_in(began, name) else []
    expect not (neighbors_in(now, name) else []).any(neighbor => met.has(neighbor))
    if (couple.lark is none or couple.robin is none) and not @asks.any(ask => ask.from == name) {
      @told.push("{name}: Type ask to find a partner.")
    }
  }

  @waiting.clear()
  @asked.clear()
  @promises.clear()
}

fn Model.last_rows_of_chart(self) -> List<Text> {
  var rows = List<Text>()
  if not @waiting.is_empty() { rows.push("Waiting to come in: {@waiting.join(", ")}") }
  rows
    + @promises.map(((lark, robin)) => "Promised: {lark} and {robin}")
    + @asks.filter(ask => ask.to is none).map(ask => "Looking for a partner: {ask.from}")
}

// Empties every outbox, and returns the lines that are about asks and promises.
fn Hall.take_news_of_asks(edit self) -> List<Text> {
  var told = List<Text>()
  for name in @guests.keys() {
    for line in @take_outbox(name).text.lines() {
      if ["ask", "says no", "dance together", "dance with"].any(words => line.contains(words)) {
        told.push("{name}: {line}")
      }
    }
  }

  told
}

type Dozen = Int where 0 <= it <= 12

type Action =
  | ask(Player, Player, Role)
  | ask_anyone(Player)
  | yes(Player, Player)
  | no(Player, Player)
  | join(Player)
  | sit(Player)
  | go_home(Player)
  | change_lines
  | wait(seconds: Dozen)

fn Action.actor(self) -> Player? {
  match self {
    :ask(me, _, _) | :yes(me, _) | :no(me, _) => me
    :ask_anyone(me) | :join(me) | :sit(me) | :go_home(me) => me
    :change_lines | :wait(_) => none
  }
}

// Returns a reply without any welcome from `join`, or else the refusal.
fn first_line(command: fn() -> Text fails Refusal) -> Text {
  reply = command() catch refusal { refusal.explain() }
  reply.cut('\n').0
}

fn compare_with_model(actions: [Action]) {
  var now = Clock.monotonic()
  var hall = Hall(100, now), tx = Tx.for_test(), began = Lines()
  var model = Model { couples: began.couples }
  for action in actions {
    me = action.actor()?.name else ""
    if me != "" and hall.enter(me) { model.here.push(me) }
    match action {
      :ask(_, them, role) => expect first_line(() => hall.ask(edit tx, me, them.name, role, now))
        == model.address(me, "ask", them.name, role)
      :ask_anyone(_) =>
        expect first_line(() => hall.ask_anyone(edit tx, me)) == model.ask_anyone(me)
      :yes(_, them) => expect first_line(() => hall.say_yes(edit tx, me, them.name))
        == model.address(me, "yes", them.name)
      :no(_, them) => expect first_line(() => hall.say_no(edit tx, me, them.name))
        == model.address(me, "no", them.name)
      :join(_) => {
        _ = hall.join(me) catch :joined_already {}
        if model.couple_of(me) is none { model.waiting.push_unique(me) }
      }
      :sit(_) => {
        _ = hall.sit(edit tx, me)
        model.sit(me)
      }
      :go_home(_) => {
        hall.exit(edit tx, me)
        model.go_home(me)
      }
      :change_lines => {
        while not hall.floor.is_on_last_beat() { hall.play_beat(edit tx, now) }
        expect hall.floor.lines.couples == model.couples
        hall.play_beat(edit tx, now)
        model.change_lines(began, hall.floor.lines)
        began = hall.floor.lines
      }
      :wait(seconds) => {
        now += 1s * seconds
        model.seconds += seconds
      }
    }

    expect hall.floor.lines.couples == model.couples
    expect hall.take_news_of_asks().sorted() == replace(edit model.told, []).sorted()
    chart = view.hall(hall.floor, hall.asks, me)
    expect chart.lines()[1..].filter(row => row.contains(":")).join("\n")
      == model.last_rows_of_chart().join("\n")
  }
}

test "asks and promises go as the model says" (rounds: List<List<Action>>) {
  // Several lists make a longer evening than one does, in which more asks are answered.
  compare_with_model(rounds.first_items(6).flat_map(round => round))
}

// Eve asks Bob and goes home, this many times. Then there's a pause, and then some other actions.
data Bout { asks: Dozen, pause: Dozen, actions: List<Action> }

test "asks go as the model says while one guest is being pestered" (bouts: List<Bout>) {
  var actions: List<Action> = [:sit(:bob)]
  for bout in bouts.first_items(6) {
    for _ in 0..bout.asks { actions.extend([:ask(:eve, :bob, :lark), :go_home(:eve)]) }
    actions.push(:wait(bout.pause))
    actions.extend(bout.actions.first_items(8))
  }

  compare_with_model(actions)
}

test "any three asks or answers go as the model says, among partners and a guest who is sitting" {
  // Ann and Bob become partners while her ask of him stands.
  var actions: List<Action> = [
    :join(:ann),
    :join(:bob),
    :ask(:ann, :bob, :lark),
    :change_lines,
    :sit(:cat),
  ]
  choices: List<Action> = [
    :ask(:ann, :cat, :robin),
    :ask_anyone(:ann),
    :no(:ann, :cat),
    :sit(:ann),
    :ask(:bob, :ann, :lark),
    :ask_anyone(:bob),
    :no(:bob, :ann),
    :ask(:cat, :ann, :robin),
    :ask_anyone(:cat),
    :yes(:cat, :bob),
    :sit(:cat),
  ]
  for _ in 0..3 { actions.push(each(choices)) }
  compare_with_model(actions + [:ask(:cat, :ann, :lark), :change_lines])
}

test "neighbors who swap partners don't meet again, and nobody is left behind" {
  var actions: List<Action> = [:join(:ann), :join(:bob), :join(:cat), :join(:dan), :change_lines]
  if each(false, true) {
    actions.extend([:sit(:ann), :sit(:bob), :sit(:cat), :sit(:dan)])
  }

  actions.extend([:ask(:ann, :cat, :lark), :yes(:cat, :ann), :ask_anyone(:dan), :ask_anyone(:bob)])
  compare_with_model(actions + [:change_lines, :change_lines])
}
