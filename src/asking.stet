// How guests ask each other to dance, and what each of them is told.
part of hall

const lapse_notice = "Your ask has lapsed."

// Why an ask or an answer to one is refused. If several apply, the first is given.
pub type Refusal =
  | not_here(Text)
  | yourself
  | not_asked_by(Text)
  | partners_already
  | asked_already(Text)

pub fn Refusal.explain(self) -> Text {
  match self {
    :not_here(name) => "{name} isn't here."
    :yourself => "You can't partner yourself."
    :not_asked_by(name) => "{name} hasn't asked you."
    :partners_already => "You're partners already."
    :asked_already(name) => "You've asked {name} already this time through."
  }
}

// Asks another guest to dance, and returns the reply. `role` is the asker's.
pub fn Hall.ask(edit self, edit tx: Tx, name: Str, other: Str, role: Role) -> Text {
  @check_is_another_guest(name, other)
  @check_can_pair(name, other)
  if @invitations.has_asked(name, other) { fail Refusal.asked_already(other) }
  @invitations.add(Invitation { from: name, to: other, role })
  @tell(edit tx, other, "{name} asks you to dance. Type yes {name} or no {name}.")
  "You've asked {other} to dance."
}

pub fn Hall.say_no(edit self, edit tx: Tx, name: Str, asker: Str) -> Text {
  @check_is_another_guest(name, asker)
  if @invitations.made_by(asker)?.to != name { fail Refusal.not_asked_by(asker) }
  @invitations.end_from(asker)
  @tell(edit tx, asker, "{name} says no, thank you.")
  "You turn {asker} down."
}

fn Hall.check_is_another_guest(self, name: Str, other: Str) {
  if not @guests.has(other) { fail Refusal.not_here(other) }
  if other == name { fail Refusal.yourself }
}

fn Hall.check_can_pair(self, name: Str, other: Str) {
  if @floor.lines.partner_of(name) == other { fail Refusal.partners_already }
}

// Ends this guest's ask, and those of anyone who has asked them.
fn Hall.end_invitations(edit self, edit tx: Tx, name: Str) {
  @invitations.end_from(name)
  for invitation in @invitations.end_to(name) { @tell(edit tx, invitation.from, lapse_notice) }
}

// Tells guests what has come of their asks, as the lines are about to change.
fn Hall.settle_asks(edit self, edit tx: Tx) {
  lapsed = @invitations.move_on()
  for name in @guest_names() {
    if lapsed.any(invitation => invitation.from == name) { @tell(edit tx, name, lapse_notice) }
  }
}
