// Who has asked whom to dance.
import shared_state { Table, Visitor }
import ./lines { Role }

pub data Ask {
  from: Text,
  to: Text?,                      // This is none if it's open to anyone.
  role: Role,                     // The asker's own.
  is_carried_over: Bool = false,  // The lines have changed since it was made.
}

pub type Asks {
  pub readonly standing: List<Ask> = [],  // The oldest is first.
  // Each (asker, guest asked) of this time through. With a row of names for each asker, a departure
  // from a full hall could copy more than its connection's memory limit allows.
  asked: Table<(Text, Text), ()> = Table(),
}

pub fn Asks.new() -> Asks { Asks {} }

pub fn Asks.visit_tables(edit self, edit visitor: Visitor) { @asked.visit(edit visitor) }

pub fn Asks.made_by(self, name: Str) -> Ask? { @standing.first_where(each => each.from == name) }

// Returns the ask from one guest that another may say yes to.
pub fn Asks.between(self, from: Str, to: Str) -> Ask? {
  ask = try @made_by(from)
  if ask.to is none or ask.to == to { ask } else { none }
}

// This stays true for the rest of the time through, even if the ask ends.
pub fn Asks.has_asked(self, from: Str, to: Str) -> Bool { @asked.has((from, to)) }

// Replaces any ask that the same guest has made.
pub fn Asks.add(edit self, ask: Ask) {
  @end_from(ask.from)
  if ask.to is some(to) { @asked.put((ask.from, to), ()) }
  @standing.push(ask)
}

pub fn Asks.end_from(edit self, name: Str) { @standing.retain(each => each.from != name) }

// Ends the asks that name this guest, and returns them.
pub fn Asks.end_to(edit self, name: Str) -> List<Ask> {
  ended = @standing.filter(each => each.to == name)
  @standing.retain(each => each.to != name)
  ended
}

// Whoever next has this name is a new guest, who has neither asked nor been asked.
pub fn Asks.forget(edit self, name: Str, guests: [Text]) {
  for other in guests {
    @asked.remove((name, other))
    @asked.remove((other, name))
  }
}

// Gets ready for the next time through, and returns the asks that lapse.
pub fn Asks.move_on(edit self) -> List<Ask> {
  lapsed = @standing.filter(each => each.is_carried_over)
  @standing.retain(each => not each.is_carried_over)
  for edit ask in @standing { ask.is_carried_over = true }
  @asked = Table()
  lapsed
}
