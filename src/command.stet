// Carries out the lines that a guest types.
import shared_state
import ./figure { Step }
import ./hall { Shared }
import ./view

pub const help = """
  Dancing:  join      take a place in the lines      sit       hand it to a stand-in
            KEY       answer a call, on NOW          scores    who is dancing best
  Looking:  hall      the two lines                  floor     your set, on this beat
            card      this dance's figures           dances    what the band will play
            who       everyone here                  quit      go home
  """

pub type Reply = say(Text) | nothing | goodbye

// What a connection keeps for its guest.
pub data Session { name: Text }

pub fn Session.run(edit self, line: Str) -> Reply {
  name = @name
  word = line.trim().lower_ascii()
  if Step.from_answer(word) is some(step) {
    now = Clock.monotonic()
    return :say(shared_state.change(Shared, (hall, _) => hall.answer(name, step, now)))
  }

  reply: Text = match word {
    "" => return :nothing
    "quit" => return :goodbye
    "help" => help
    "join" => shared_state.change(Shared, (hall, _) => hall.join(name))
    "sit" => shared_state.change(Shared, (hall, tx) => hall.sit(edit tx, name))
    "hall" => shared_state.read(Shared, hall => view.hall(hall.floor, name))
    "floor" => shared_state.read(Shared, hall => view.set(hall.floor, name))
    "card" => shared_state.read(Shared, hall => view.card(hall.floor.dance.card))
    "dances" => shared_state.read(Shared, hall => view.dances(hall.programme))
    "scores" => shared_state.read(Shared, hall => hall.describe_scores(name))
    "who" => shared_state.read(Shared, hall => hall.describe_guests())
    else => "I didn't catch that. Try help."
  }

  :say(reply)
}
