// Why a guest's command isn't carried out. Any code that refuses one fails with a Refusal, having
// changed nothing, and `Session.run` makes that the reply. A new reason needs a case and its words.
import ./dance { Flaw, Tune }
import ./figure { BadFigure }

pub type Refusal =
  // Any command
  | unknown_command
  | not_by_itself(word: Text)
  // Joining, asks and the answers to them
  | joined_already
  | bad_ask
  | bad_yes
  | bad_no
  | not_here(Text)
  | yourself
  | not_asked_by(Text)
  | you_are_promised
  | promised(Text)
  | partners_already
  | asked_already(Text)
  | too_many_asks(Text)
  // Talk
  | bad_words(max_length: Int)
  | too_fast
  | too_noisy
  // Drafts
  | no_draft
  | bad_tune
  | bad_title(max_length: Int)
  | no_figure_given
  | bad_figure(BadFigure)
  | draft_is_empty
  | bad_figure_number(last: Int)
  | too_many_bars(bars: Int, tune: Tune)
  // Submitting a dance
  | flawed(Flaw)
  | one_dance_at_a_time
  | too_many_dances

pub fn Refusal.explain(self) -> Text {
  match self {
    :unknown_command => "I didn't catch that. Try help."
    :not_by_itself(word) => "Type {word} by itself, or say WORDS to talk."

    :joined_already => "You've joined already."
    :bad_ask => "Type ask NAME, ask NAME as robin, or just ask."
    :bad_yes => "Type yes NAME, to dance with someone who has asked you."
    :bad_no => "Type no NAME, to turn down someone who has asked you."
    :not_here(name) => "{name} isn't here."
    :yourself => "You can't partner yourself."
    :not_asked_by(name) => "{name} hasn't asked you."
    :you_are_promised => "You're promised already."
    :promised(name) => "{name} is promised already."
    :partners_already => "You're partners already."
    :asked_already(name) => "You've asked {name} already this time through."
    :too_many_asks(name) => "{name} has had too many asks. Try again in a moment."

    :bad_words(max_length) => "Type say WORDS, with up to {max_length} printable characters."
    :too_fast => "You're talking too fast. Try again in a moment."
    :too_noisy => "The hall is too noisy. Try again in a moment."

    :no_draft => "Start with compose TUNE TITLE, as in: compose reel Flings"
    :bad_tune => {
      tunes = Tune.all.map(tune => "{tune.name} ({tune.bars} bars)").join(", ")
      "Type compose TUNE TITLE. The tunes are {tunes}."
    }
    :bad_title(max_length) => "It needs a title, of up to {max_length} printable characters."
    :no_figure_given => "Which figure? Type figures for a list."
    :bad_figure(:unknown(text)) => "I don't know the figure \"{text}\". Type figures for a list."
    :bad_figure(:no_hands_to_keep(step)) =>
      "A {step.name} takes no hands, so there are none to keep."
    :draft_is_empty => "Your draft has no figures yet."
    :bad_figure_number(last) => "Give a figure's number, from 1 to {last}."
    :too_many_bars(bars, tune) => "That would make {bars} bars, and the tune has only {tune.bars}."

    :flawed(flaw) => "Not accepted: {flaw.explain()}."
    :one_dance_at_a_time => "You have a dance coming up already. Try again once it has begun."
    :too_many_dances => "The band has too many new dances to learn. Try again after the next one."
  }
}
