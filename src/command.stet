// Carries out the lines that a guest types.
import shared_state
import ./compose
import ./dance { Draft }
import ./figure { Step }
import ./hall { Hall, Shared, Words, answer_call, change_hall, max_words_length }
import ./lines { Role }
import ./refusal { Refusal }
import ./view

pub const max_name_size = 12

pub const help = """
  Dance:    join       take a place in the lines   sit       hand it to a stand-in
            KEY        answer a call, on NOW       scores    who is dancing best
  Partner:  ask        ask anyone to dance         ask NAME [as robin]   ask one guest
            yes NAME   dance with them next time   no NAME   turn them down
  Talk:     say WORDS  say them to the whole hall
  Look:     hall       the two lines               floor     your set, on this beat
            card       this dance's figures        dances    what the band will play
  Compose:  figures    what you can use            compose TUNE TITLE    start anew
            add FIGURE; FIGURE...                  change N FIGURE       drop [N]
            draft      list it                     chart [N] draw it, or one figure
            submit     have it danced next
  Other:    who        help        quit
  """

pub type Reply = text(Text) | nothing | goodbye

// What a connection keeps for its guest. Nobody else sees the draft until it's submitted.
pub data Session { name: Text, draft: Draft? = none }

spec fn is_talk(line: Str) -> Bool { line.trim().cut(' ').0.lower_ascii() == "say" }

// The line is this word, in any case, and there's no more to it than spaces at its ends.
spec fn is_just(line: Str, word: Str) -> Bool { line.trim().lower_ascii() == word }

pub fn Session.run(edit self, line: Str) -> Reply {
  // A guest only acts for themselves.
  claim before Hall.sit(_, _, name) { name == old @name }
  claim before Hall.join(_, name) { name == old @name }
  claim before Hall.answer(_, name, _, _) { name == old @name }
  claim before Hall.ask(_, _, name, _, _, _) { name == old @name }
  claim before Hall.ask_anyone(_, _, name) { name == old @name }
  claim before Hall.say_yes(_, _, name, _) { name == old @name }
  claim before Hall.say_no(_, _, name, _) { name == old @name }
  claim before Hall.say(_, _, name, _, _) { name == old @name }
  claim Hall.exit never called
  claim @name == old @name

  // A guest goes home just when they type `quit` by itself, and the same goes for these commands.
  claim (result is :goodbye) == is_just(line, "quit")
  claim before Hall.sit(_, _, _) { is_just(line, "sit") }
  claim before Hall.join(_, _) { is_just(line, "join") }
  claim before Hall.request(_, _, _) { is_just(line, "submit") }

  // Whatever follows `say`, it's no answer and no other command.
  claim if is_talk(line) {
    result is :text(_)
      and identical(self, old self)
      and answer_call never called
      and Hall.join never called
      and Hall.sit never called
      and Hall.ask never called
      and Hall.ask_anyone never called
      and Hall.say_yes never called
      and Hall.say_no never called
      and Hall.request never called
  }

  @try_to_run(line) catch refusal { :text(refusal.explain()) }
}

fn Session.try_to_run(edit self, line: Str) -> Reply fails Refusal {
  (first, others) = line.trim().cut(' ')
  word = first.lower_ascii()
  rest = (others else "").trim()
  if word.is_empty() { return :nothing }

  // This is most likely talk without its `say`, and carrying it out could cost the guest dearly.
  if others is not none and word is "quit" | "sit" | "join" | "submit" {
    fail Refusal.not_by_itself(word)
  }

  if word == "quit" { :goodbye } else { :text(@carry_out(word, rest)) }
}

fn Session.carry_out(edit self, word: Str, rest: Str) -> Text {
  name = @name
  if rest.is_empty() and Step.from_answer(word) is some(step) {
    now = Clock.monotonic()
    return answer_call(name, step, now)
  }

  match word {
    "join" => change_hall((hall, _) => hall.join(name))
    "sit" => change_hall((hall, tx) => hall.sit(edit tx, name))
    "ask" if rest.is_empty() => change_hall((hall, tx) => hall.ask_anyone(edit tx, name))
    "ask" => {
      (other, role) = parse_ask(rest) else fail Refusal.bad_ask
      change_hall((hall, tx) => hall.ask(edit tx, name, other, role, Clock.monotonic()))
    }
    "yes" => {
      asker = parse_name(rest) else fail Refusal.bad_yes
      change_hall((hall, tx) => hall.say_yes(edit tx, name, asker))
    }
    "no" => {
      asker = parse_name(rest) else fail Refusal.bad_no
      change_hall((hall, tx) => hall.say_no(edit tx, name, asker))
    }
    "say" => {
      words = Words.of(rest) else fail Refusal.bad_words(max_words_length)
      change_hall((hall, tx) => hall.say(edit tx, name, words, Clock.monotonic()))
    }
    "scores" => shared_state.read(Shared, hall => hall.describe_scores(name))
    "hall" => shared_state.read(Shared, hall => view.hall(hall.floor, hall.asks, name))
    "floor" => shared_state.read(Shared, hall => view.set(hall.floor, name))
    "card" => shared_state.read(Shared, hall => view.card(hall.floor.dance.card))
    "dances" => shared_state.read(Shared, hall => view.dances(hall.programme))
    "who" => shared_state.read(Shared, hall => hall.describe_guests())
    "help" => help
    "figures" => figure.guide
    "compose" => {
      draft = compose.begin(name, rest)
      @draft = draft
      "You've begun {view.billing(draft)}. Now add some figures."
    }
    "add" => @revise((edit draft) => compose.add(edit draft, rest))
    "change" => @revise((edit draft) => compose.change(edit draft, rest))
    "drop" => @revise((edit draft) => compose.drop(edit draft, rest))
    "draft" => "{view.card(@current_draft())}\n{compose.status(@current_draft())}"
    "chart" if rest.is_empty() => compose.chart_of_draft(@current_draft())
    "chart" => compose.chart_of_figure(@current_draft(), rest)
    "submit" => submit(@current_draft())
    else => fail Refusal.unknown_command
  }
}

fn Session.current_draft(self) -> Draft { @draft else fail Refusal.no_draft }

fn Session.revise(edit self, revision: fn(edit Draft) fails Refusal) -> Text {
  var draft = @current_draft()
  revision(edit draft)
  @draft = draft
  compose.status(draft)
}

fn submit(draft: Draft) -> Text {
  accepted = dance.accept(draft) catch flaw { fail Refusal.flawed(flaw) }
  ahead = change_hall((hall, tx) => hall.request(edit tx, accepted))
  if ahead == 0 { return "Accepted! Yours is the next dance." }
  "Accepted! The band has {ahead.with_noun("new dance", "new dances")} to play before yours."
}

// Everyone sees a name, so it has no spaces or controls, and just one spelling: "aNN" is "Ann".
pub fn parse_name(line: [u8]) -> Text? {
  word = line.trim()
  if not 1 <= word.size <= max_name_size { return none }
  if not word.all(byte => byte.is_letter() or byte.is_digit()) { return none }
  concat([word[..1].upper_ascii(), word[1..].lower_ascii()]).into_text()
}

// Reads "Bob" or "Bob as robin", and returns who is asked and the asker's role.
fn parse_ask(text: Str) -> (Text, Role)? {
  lowered = text.lower_ascii()
  match lowered.words().list() {
    [other] => (try parse_name(other), :lark)
    [other, "as", role] => (try parse_name(other), try Role.from_name(role))
    else => none
  }
}
