// Why a guest's command isn't carried out. Any code that refuses one fails with a Refusal, having
// changed nothing, and `Session.run` makes that the reply. A new reason needs a case and its words.

pub type Refusal =
  // Asks and the answers to them
  | not_here(Text)
  | yourself
  | not_asked_by(Text)
  | you_are_promised
  | promised(Text)
  | partners_already
  | asked_already(Text)
  | too_many_asks(Text)
  // Talk
  | too_fast
  | too_noisy
  // Submitting a dance
  | one_dance_at_a_time
  | too_many_dances

pub fn Refusal.explain(self) -> Text {
  match self {
    :not_here(name) => "{name} isn't here."
    :yourself => "You can't partner yourself."
    :not_asked_by(name) => "{name} hasn't asked you."
    :you_are_promised => "You're promised already."
    :promised(name) => "{name} is promised already."
    :partners_already => "You're partners already."
    :asked_already(name) => "You've asked {name} already this time through."
    :too_many_asks(name) => "{name} has had too many asks. Try again in a moment."

    :too_fast => "You're talking too fast. Try again in a moment."
    :too_noisy => "The hall is too noisy. Try again in a moment."

    :one_dance_at_a_time => "You have a dance coming up already. Try again once it has begun."
    :too_many_dances => "The band has too many new dances to learn. Try again after the next one."
  }
}
