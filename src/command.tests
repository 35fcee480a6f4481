import tasks

test "an ask is read in any case, and the asker is the lark unless they say otherwise" {
  expect parse_ask(each("bob", "Bob as lark")) == ("Bob", :lark)
  expect parse_ask("bOB  AS Robin") == ("Bob", :robin)
  expect parse_ask("robin") == ("Robin", :lark) and parse_ask("as as robin") == ("As", :robin)
}

test "an ask with a malformed name or role isn't read" {
  expect parse_ask(each("Zoë", "(Isla)", "abcdefghijklm", "\u{1b}[2J as robin")) is none
  expect parse_ask(each("Bob as piper", "Bob as", "Bob robin", "as robin", "Bob as robin now"))
    is none
}

// The longest title, on a dance that has as many calls as any, and at the fastest beat.
const busiest_dance: Text =
  "compose jig {"🎻".repeat(40)}\nadd {"neighbors set; ".repeat(15)}" + "neighbors cross\nsubmit"

// What a stranger can type that Bob may be told of.
type Deed = talk | submit | join | sit | ask | ask_anyone | say_yes | say_no

fn Deed.lines(self) -> Text {
  match self {
    :talk => "say {"🎻".repeat(200)}"
    :submit => busiest_dance
    :join => "join"
    :sit => "sit"
    :ask => "ask Bob"
    :ask_anyone => "ask"
    :say_yes => "yes Bob"
    :say_no => "no Bob"
  }
}

type Deeds = List<Deed> where it.size <= 8
type Crowd = Int where 1 <= it <= 12
type Beats = Int where 1 <= it <= 100

// On each beat, a crowd of strangers do these deeds. Then they stay, or give way to a new crowd.
data Spell { deeds: Deeds, crowd: Crowd, is_staying: Bool, beats: Beats }
type Spells = List<Spell> where it.size <= 3

fn let_in(name: Str) -> Session {
  expect change_hall((hall, _) => hall.enter(name))
  Session { name }
}

// Bob dances to the fastest band. Nothing buffers his news, so it all waits in his outbox until he
// has read the last lot.
fn check_bob_keeps_up(spells: [Spell]) {
  with Shared = hall.new(400) {
    var bob = let_in("Bob"), strangers = List<Session>(), arrivals = 0, unread = 0
    _ = bob.run("join")
    for spell in spells {
      for _ in 0..spell.beats {
        while strangers.size < spell.crowd {
          arrivals += 1
          strangers.push(let_in(arrivals.zero_pad(max_name_size)))
        }

        for edit stranger in strangers {
          for deed in spell.deeds {
            for line in deed.lines().lines() { _ = stranger.run(line) }
          }
        }

        if not spell.is_staying {
          for stranger in replace(edit strangers, []) { hall.exit_hall(stranger.name) }
        }

        beat = shared_state.read(Shared, hall => hall.beat_length())
        _ = tasks.sleep(beat)
        change_hall((hall, tx) => hall.play_beat(edit tx, Clock.monotonic()))
        if unread <= 0 { unread = take_news("Bob") }
        unread -= 2 * beat.ms()
      }
    }

    _ = take_news("Bob")
  }
}

// Returns the size of a guest's news, which mustn't send them home or be over 15 s of reading.
fn take_news(name: Str) -> Int {
  outbox = change_hall((hall, _) => hall.take_outbox(name))
  var size = 0
  outbox.each_piece(piece => size += piece.size)
  expect not outbox.is_last
  expect size <= 15 * 2000
  size
}

test "whatever strangers type, a guest who reads 2,000 bytes a second keeps up" (spells: Spells) {
  check_bob_keeps_up(spells)
}

test "a guest who reads 2,000 bytes a second keeps up with ten minutes of everything at once" {
  spell = Spell { deeds: Deed.all, crowd: 3, is_staying: false, beats: 100 }
  check_bob_keeps_up(List.filled(48, spell))
}
