// Who has asked whom to dance.
import shared_state { Table, Visitor }
import ./lines { Role }

pub data Invitation {
  from: Text,
  to: Text?,                      // This is none if it's open to anyone.
  role: Role,                     // The asker's own.
  is_carried_over: Bool = false,  // The lines have changed since it was made.
}

pub type Invitations {
  pub readonly standing: List<Invitation> = [],  // The oldest is first.
  // Each (asker, guest asked) of this time through. With a row of names for each asker, a departure
  // from a full hall could copy more than its connection's memory limit allows.
  asked: Table<(Text, Text), ()> = Table(),
}

pub fn Invitations.new() -> Invitations { Invitations {} }

pub fn Invitations.visit_tables(edit self, edit visitor: Visitor) { @asked.visit(edit visitor) }

pub fn Invitations.made_by(self, name: Str) -> Invitation? {
  @standing.first_where(each => each.from == name)
}

// Returns the invitation from one guest that another may say yes to.
pub fn Invitations.between(self, from: Str, to: Str) -> Invitation? {
  invitation = try @made_by(from)
  if invitation.to is none or invitation.to == to { invitation } else { none }
}

// This stays true for the rest of the time through, even if the invitation ends.
pub fn Invitations.has_asked(self, from: Str, to: Str) -> Bool { @asked.has((from, to)) }

// Replaces any invitation that the same guest has made.
pub fn Invitations.add(edit self, invitation: Invitation) {
  @end_from(invitation.from)
  if invitation.to is some(to) { @asked.put((invitation.from, to), ()) }
  @standing.push(invitation)
}

pub fn Invitations.end_from(edit self, name: Str) { @standing.retain(each => each.from != name) }

// Ends the invitations that name this guest, and returns them.
pub fn Invitations.end_to(edit self, name: Str) -> List<Invitation> {
  ended = @standing.filter(each => each.to == name)
  @standing.retain(each => each.to != name)
  ended
}

// Whoever next has this name is a new guest, who has neither asked nor been asked.
pub fn Invitations.forget(edit self, name: Str, guests: [Text]) {
  for other in guests {
    @asked.remove((name, other))
    @asked.remove((other, name))
  }
}

// Gets ready for the next time through, and returns the invitations that lapse.
pub fn Invitations.move_on(edit self) -> List<Invitation> {
  lapsed = @standing.filter(each => each.is_carried_over)
  @standing.retain(each => not each.is_carried_over)
  for edit invitation in @standing { invitation.is_carried_over = true }
  @asked = Table()
  lapsed
}
