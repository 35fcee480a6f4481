// How guests ask each other to dance, and what each of them is told.
part of hall

const lapse_notice = "Your ask has lapsed."
const ask_limit = WindowLimit { n: 10, per: 10s }  // This is on the guest who is asked.

spec fn is_open_to(ask: Ask, name: Str) -> Bool {
  ask.from != name and (ask.to is none or ask.to == name)
}

spec fn is_free(hall: Hall, name: Str) -> Bool {
  hall.guests.has(name)
    and every promise in hall.floor.promises { promise.lark != name and promise.robin != name }
}

spec fn has_no_new_asks(before: Hall, after: Hall) -> Bool {
  every now in after.asks.standing {
    any was in before.asks.standing {
      now.from == was.from and now.to == was.to and now.role == was.role
    }
  }
}

spec fn adds_at_most(before: Hall, after: Hall, ask: Ask) -> Bool {
  every each in after.asks.standing { each == ask or before.asks.standing.has(each) }
}

// The ask was open to this guest, and the two are now promised, in the roles that the asker chose.
// No other promise is new, and nobody has joined but whichever of the two was sitting.
spec fn has_accepted(before: Floor, after: Floor, name: Str, ask: Ask) -> Bool {
  asker = ask.from
  (lark, robin) = if ask.role is :lark { (asker, name) } else { (name, asker) }
  is_open_to(ask, name)
    and after.promises == before.promises + [Promise { lark, robin }]
    and after.waiting
      == before.waiting
        + (if before.part_of(asker) is :watching { [asker] } else { [] })
        + (if before.part_of(name) is :watching { [name] } else { [] })
}

spec fn has_said_yes(before: Hall, after: Hall, name: Str, asker: Str) -> Bool {
  any each in before.asks.standing {
    each.from == asker and has_accepted(before.floor, after.floor, name, each)
  }
}

// Asks another guest to dance, and returns the reply. `role` is the asker's. If the other has asked
// first, this is a yes.
pub fn Hall.ask(
  edit self,
  edit tx: Tx,
  name: Str,
  other: Str,
  role: Role,
  now: MonotonicTime,
) -> Text {
  require @guests.has(name)
  claim identical(@floor, old @floor) or has_said_yes(old self, self, name, other)
  claim adds_at_most(old self, self, Ask { from: name, to: other, role })
  claim if fails { identical(self, old self) }

  @check_is_another_guest(name, other)
  @check_can_pair(name, other)
  if @asks.between(other, name) is some(theirs) { return @accept(edit tx, name, theirs) }
  if @asks.has_asked(name, other) { fail Refusal.asked_already(other) }
  if @guests.at(other).asks_received.remaining(ask_limit, now) == 0 {
    fail Refusal.too_many_asks(other)
  }

  _ = @guests.at_to_edit(other).asks_received.try_take(ask_limit, now)
  @asks.add(Ask { from: name, to: other, role })
  @tell(edit tx, other, "{name} asks you to dance. Type yes {name} or no {name}.", is_ask: true)
  "You've asked {other} to dance."
}

// Says yes to the oldest open ask that this guest can, or else makes one. Returns the reply.
pub fn Hall.ask_anyone(edit self, edit tx: Tx, name: Str) -> Text {
  require @guests.has(name)
  claim identical(@floor, old @floor) or any each in old @asks.standing {
    each.to is none and has_accepted(old @floor, @floor, name, each)
  }

  claim adds_at_most(old self, self, Ask { from: name, to: none, role: :lark })
  claim if fails { identical(self, old self) }

  if @floor.is_promised(name) { fail Refusal.you_are_promised }
  partner = @floor.lines.partner_of(name)
  oldest = @asks.standing.first_where(
    each => each.to is none and each.from != name and partner != each.from
  )
  if oldest is some(ask) { return @accept(edit tx, name, ask) }
  @asks.add(Ask { from: name, to: none, role: :lark })
  "You're looking for a partner."
}

pub fn Hall.say_yes(edit self, edit tx: Tx, name: Str, asker: Str) -> Text {
  claim if succeeds { has_said_yes(old self, self, name, asker) } else { identical(self, old self) }

  @check_is_another_guest(name, asker)
  ask = @asks.between(asker, name) else fail Refusal.not_asked_by(asker)
  @check_can_pair(name, asker)
  @accept(edit tx, name, ask)
}

pub fn Hall.say_no(edit self, edit tx: Tx, name: Str, asker: Str) -> Text {
  claim if fails { identical(self, old self) }

  @check_is_another_guest(name, asker)
  if @asks.made_by(asker)?.to != name { fail Refusal.not_asked_by(asker) }
  @asks.end_from(asker)
  @tell(edit tx, asker, "{name} says no, thank you.")
  "You turn {asker} down."
}

fn Hall.check_is_another_guest(self, name: Str, other: Str) {
  if not @guests.has(other) { fail Refusal.not_here(other) }
  if other == name { fail Refusal.yourself }
}

fn Hall.check_can_pair(self, name: Str, other: Str) {
  if @floor.is_promised(name) { fail Refusal.you_are_promised }
  if @floor.is_promised(other) { fail Refusal.promised(other) }
  if @floor.lines.partner_of(name) == other { fail Refusal.partners_already }
}

// Makes a promise, and returns the reply for the guest who said yes.
fn Hall.accept(edit self, edit tx: Tx, name: Str, ask: Ask) -> Text {
  proved require @asks.standing.has(ask) and is_open_to(ask, name)
  proved require not @floor.is_promised(name) and not @floor.is_promised(ask.from)
  claim has_accepted(old @floor, @floor, name, ask)
  claim every each in @asks.standing { (old @asks.standing).has(each) }

  asker = ask.from

  // Their own asks end first, so that neither of them is told that one has lapsed.
  @asks.end_from(asker)
  @asks.end_from(name)
  @lapse_asks_of(edit tx, asker)
  @lapse_asks_of(edit tx, name)
  prove every each in @asks.standing {
    each.from != asker and each.from != name and each.to != asker and each.to != name
  }

  promise = match ask.role {
    :lark => Promise { lark: asker, robin: name }
    :robin => Promise { lark: name, robin: asker }
  }

  news = "{promise.lark} and {promise.robin} will dance together next time."
  @tell(edit tx, asker, news)
  if @join_if_sitting(asker) is some(welcome) { @tell(edit tx, asker, welcome) }
  reply = if @join_if_sitting(name) is some(welcome) { "{news}\n{welcome}" } else { news }
  @floor.add_promise(promise)
  reply
}

// Ends the asks that others have made of this guest, and tells the askers.
fn Hall.lapse_asks_of(edit self, edit tx: Tx, name: Str) {
  claim @asks.standing == (old @asks.standing).filter(each => each.to != name)

  for ask in @asks.end_to(name) { @tell(edit tx, ask.from, lapse_notice) }
}

// Tells guests what has come of asks and promises, as the lines are about to change.
fn Hall.settle_asks(edit self, edit tx: Tx) {
  claim identical(@floor, old @floor) and identical(@programme, old @programme)

  lapsed = @asks.move_on()
  for name in @guest_names() {
    invariant has_same_guests(old self, self)

    if view.farewell(@floor, name) is some(news) { @tell(edit tx, name, news) }
    if lapsed.any(ask => ask.from == name) { @tell(edit tx, name, lapse_notice) }
  }
}

// This guest is beside a stand-in, and has no ask.
fn Hall.needs_a_partner(self, name: Str) -> Bool {
  @floor.lines.partner_of(name) is none
    and @floor.lines.seat_of(name) is not none
    and @asks.made_by(name) is none
}
