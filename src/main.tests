import tasks
import server/scenarios { wait, write_bytes }
import ./scenes/helpers {
  catch_up, couples, draft_march, enter, enter_all, hear, seat_couple, send, with_fastest_band,
  with_server,
}

test "what a guest says is told once to everyone else, wherever they are" with scenarios {
  with_server(() => {
    seat_couple("Ann", "Bob")
    enter_all(["Cat", "Dan"])
    _ = send("Cat", "join")
    expect send("Ann", "say Anyone for a reel?") == "You say: Anyone for a reel?\n"
    for name in ["Bob", "Cat", "Dan"] { expect catch_up(name) == "Ann says: Anyone for a reel?\n" }
    expect catch_up("Ann") == ""
    expect send("Ann", "help").contains("say WORDS")
  })
}

test "a guest who is standing out can talk, and hears" with scenarios {
  with_server(() => {
    seat_couple("Ann", "Bob")
    while not send("Ann", "hall").contains("standing out  <- you") { _ = hear("Ann", "==") }
    enter("Cat")
    expect send("Ann", "say Phew") == "You say: Phew\n"
    expect send("Cat", "say Well danced") == "Ann says: Phew\nYou say: Well danced\n"
    expect catch_up("Ann") == "Cat says: Well danced\n"
  })
}

test "words lose the spaces at their ends, and are otherwise passed on as typed" with scenarios {
  with_server(() => {
    enter_all(["Ann", "Bob"])
    expect send("Ann", "SAY   Ceud  Mìle Fàilte!  ") == "You say: Ceud  Mìle Fàilte!\n"
    expect catch_up("Bob") == "Ann says: Ceud  Mìle Fàilte!\n"
  })
}

test "talk is heard in order, and isn't kept for a guest who gives their name later"
    with scenarios {
  with_server(() => {
    enter_all(["Ann", "Bob", "Cat"])
    _ = hear("Dan", "your name?")
    expect send("Ann", "say One") == "You say: One\n"
    expect send("Bob", "say Two") == "Ann says: One\nYou say: Two\n"
    expect send("Ann", "say Three") == "Bob says: Two\nYou say: Three\n"
    expect catch_up("Cat") == "Ann says: One\nBob says: Two\nAnn says: Three\n"
    expect send("Dan", "Dan") == "Come away in, Dan.\n{command.help}\n"
    expect catch_up("Dan") == ""
  })
}

test "words are 1 to 200 printable characters, or nobody else hears of them" with scenarios {
  with_server(() => {
    enter_all(["Ann", "Bob"])
    for words in ["é".repeat(200), "🎻".repeat(200)] {
      expect send("Ann", "say {words}") == "You say: {words}\n"
      expect catch_up("Bob") == "Ann says: {words}\n"
    }

    for rest in ["", "   ", " {"a".repeat(201)}", " a\tb", " a\u{1b}[2J", " a\r>> ones cast  [c]"] {
      expect send("Ann", "say{rest}") == "Type say WORDS, with up to 200 printable characters.\n"
      expect catch_up("Bob") == ""
    }
  })
}

test "saying a call's key doesn't answer it" with scenarios {
  with_server(() => {
    seat_couple("Ann", "Bob")
    _ = hear("Ann", "NOW")
    expect send("Ann", "o") == "On the beat! +3 (score 3, 1 in a row)\n"
    _ = hear("Ann", "NOW")
    expect send("Ann", "o").ends_with("(score 7, 2 in a row)\n")
    _ = hear("Ann", ">> partners swing  [s]\n   2\n   1")
    expect send("Ann", "say s") == "You say: s\n"
    expect send("Ann", "scores").contains("Ann          7 points, best run 2")
    _ = hear("Ann", "NOW")
    expect send("Ann", "s") == "On the beat! +3 (score 10, 3 in a row)\n"
  })
}

test "saying yes, or any other command, doesn't carry it out" with scenarios {
  with_server(() => {
    enter_all(["Ann", "Bob"])
    _ = send("Ann", "ask Bob")
    _ = catch_up("Bob")
    for words in ["yes Ann", "no Ann", "join", "quit"] {
      expect send("Bob", "say {words}") == "You say: {words}\n"
      expect catch_up("Ann") == "Bob says: {words}\n"
    }

    expect not send("Ann", "hall").contains("Promised")
    expect send("Bob", "yes Ann").starts_with("Ann and Bob will dance together next time.\n")
  })
}

test "a guest can talk to an empty hall, and can't pass for the caller" with scenarios {
  with_server(() => {
    enter("Ann")
    expect send("Ann", "say >> ones cast  [c]") == "You say: >> ones cast  [c]\n"
    enter("Bob")
    expect send("Ann", "say >> ones cast  [c]") == "You say: >> ones cast  [c]\n"
    expect catch_up("Bob") == "Ann says: >> ones cast  [c]\n"
  })
}

test "guests who talk at once are all heard, and in the same order by everyone" with scenarios {
  with_server(() => {
    names = ["Ann", "Bob", "Cat"]
    enter_all(["Ann", "Bob", "Cat", "Dan"])
    replies = simulate(only: [], () => tasks.map(names, name => send(name, "say One\nsay Two")))
    heard = catch_up("Dan")
    expect heard.lines().size == 6
    for at, name in names {
      expect heard.lines().filter(line => line.starts_with(name))
        == ["{name} says: One", "{name} says: Two"]
      expect (replies[at] + catch_up(name)).replace("You say:", "{name} says:") == heard
    }
  })
}

test "of the guests who talk at once, just twenty remarks are heard" with scenarios {
  with_server(() => {
    names = ["Ann", "Bob", "Cat", "Dan", "Eve"]
    enter_all(["Ann", "Bob", "Cat", "Dan", "Eve", "Fay"])
    replies = simulate(only: [], () => tasks.map(names, name => send(name, "say Hi\n".repeat(5))))
    all = replies.join("")
    expect all.count("You say") == 20 and all.count(too_noisy) == 5
    expect catch_up("Fay").count("says: Hi") == 20
  })
}

const too_fast = "You're talking too fast. Try again in a moment.\n"
const too_noisy = "The hall is too noisy. Try again in a moment.\n"

test "a dancer who is slow to read keeps their place through a flood of talk" with scenarios {
  with_server(() => {
    seat_couple("Ann", "Bob")
    enter("Eve")
    words = "a".repeat(200)
    var replies = ""
    for _ in 0..30 { replies.add(send("Eve", "say {words}\n".repeat(100))) }

    wait(2m)  // Bob reads nothing at all in this time.
    expect send("Eve", "who").ends_with("Here tonight: Ann, Bob, Eve\n")
    expect couples("Eve").any(row => row.starts_with("Ann Bob"))
    expect replies == "You say: {words}\n".repeat(5) + too_fast.repeat(2995)
    heard = catch_up("Bob")
    expect heard.count("Eve says") == 5 and not heard.contains("missed some talk")
  })
}

// Leaves out the headings of the dances, which even a guest who is sitting hears.
fn without_headings(heard: Str) -> Text {
  heard.lines().filter(line => not line.starts_with("==")).map(line => "{line}\n").join("")
}

test "in ten seconds by the clock, a guest may make 5 remarks, and the hall 20" with scenarios {
  with_fastest_band(() => {
    enter_all(["Ann", "Bob", "Cat", "Dan", "Eve"])
    for name in ["Ann", "Bob", "Cat", "Dan"] {
      expect send(name, "say Hi\n".repeat(5)).ends_with("You say: Hi\n".repeat(5))
    }

    _ = send("Dan", "quit")
    expect send("Eve", "say Hello").ends_with("Dan says: Hi\n{too_noisy}")
    expect send("Ann", "say Hello").ends_with("Dan says: Hi\n{too_fast}")
    expect send("Ann", "say") == "Type say WORDS, with up to 200 printable characters.\n"

    wait(5200ms)
    expect without_headings(send("Eve", "say Hello\n".repeat(5))) == too_noisy.repeat(5)
    wait(6s)
    expect without_headings(send("Eve", "say Now\n".repeat(5))) == "You say: Now\n".repeat(5)
    for name in ["Ann", "Bob", "Cat"] {
      expect catch_up(name).lines().filter(line => line.starts_with("Eve")).join("\n") + "\n"
        == "Eve says: Now\n".repeat(5)
    }
  })
}

test "a sentence that begins with quit, sit, join or submit changes nothing" with scenarios {
  with_server(() => {
    seat_couple("Ann", "Dan")
    enter_all(["Bob", "Cat"])
    draft_march("Ann", "Mine")
    _ = send("Ann", "ask Bob")
    expect send("Bob", "yes Ann").contains("Ann and Bob will dance together next time.")
    _ = catch_up("Ann")
    before = send("Cat", "hall\ndances").cut_text("~ the band ~").1

    expect send("Ann", "sit with me") == "Type sit by itself, or say WORDS to talk.\n"
    expect send("Ann", "Quit pushing, Bob!") == "Type quit by itself, or say WORDS to talk.\n"
    expect send("Ann", "submit to the music") == "Type submit by itself, or say WORDS to talk.\n"
    expect send("Cat", "join us, Dan!") == "Type join by itself, or say WORDS to talk.\n"
    expect catch_up("Bob") == ""
    after = send("Cat", "hall\ndances")
    expect after.cut_text("~ the band ~").1 == before
    expect after.contains("Promised: Ann and Bob\n") and not after.contains("Coming up")
    expect send("Cat", "sit") == "You're sitting already.\n"

    goodbye = write_bytes("Ann", "  QUIT  \n", 1s)
    expect goodbye.bytes() == "Haste ye back!\n" and goodbye.is_closed()
  })
}

const too_long = "That line was too long.\n"

test "a guest's overlong line gets one reply, and costs them nothing" with scenarios {
  with_server(() => {
    seat_couple("Ann", "Bob")
    _ = hear("Ann", "NOW")
    expect send("Ann", "o").contains("score 3")
    draft_march("Ann", "Mine")

    expect send("Ann", "say {"語".repeat(340)}")
      == "Type say WORDS, with up to 200 printable characters.\n"
    expect send("Ann", "say {"語".repeat(341)}") == too_long
    expect send("Ann", "{" ".repeat(100_000)}quit") == too_long
    expect write_bytes("Ann", "x".repeat(2000), 1s).bytes() == too_long
    expect hear("Ann", ">>") == ">> circle right 4  [o]\n"
    expect send("Ann", "\ndraft").starts_with("\"Mine\", a 16-bar march by Ann\n  1. bars 1-4")
    expect send("Ann", "scores").contains("Ann          3 points")
    expect couples("Ann").has("Ann Bob ones")
  })
}

test "an overlong line before a name ends the connection" with scenarios {
  with_server(() => {
    _ = hear("nameless", "your name?")
    refusal = write_bytes("nameless", "x".repeat(2000) + each("", "\n"), 1s)
    expect refusal.bytes() == too_long and refusal.is_closed()
  })
}

test "a dance is refused until it's mended, and is then the next one called" with scenarios {
  with_server(() => {
    enter_all(["Ann", "Bob"])
    expect send("Ann", "submit").starts_with("Start with compose")
    expect send("Ann", "compose march The Knot").contains("\"The Knot\", a 16-bar march by Ann")
    expect send("Ann", "add partners turn keep; neighbors turn").contains("tangle in bar 5")
    expect send("Ann", "chart").contains("TANGLE in 2") and send("Ann", "chart 2").contains("!")
    expect send("Ann", "submit")
      == "Not accepted: there's a tangle in bar 5: L1's right hand holds two others at once.\n"

    _ = send("Ann", "change 1 partners turn")
    expect send("Ann", "submit") == "Not accepted: it takes 8 bars, and a march has 16.\n"
    _ = send("Ann", "add circle left; circle right")
    expect send("Ann", "submit").starts_with("Not accepted: everyone ends where they began")
    _ = send("Ann", "drop\nadd ones cast")
    expect send("Ann", "draft").ends_with("It works! Type submit to have it danced.\n")
    expect send("Ann", "submit") == "Accepted! Yours is the next dance.\n"
    expect send("Ann", "submit").starts_with("You have a dance coming up already.")

    // Changing the draft, or going home, doesn't touch what was accepted.
    _ = send("Ann", "drop 1\nquit")
    expect send("Bob", "join").starts_with("Coming up: \"The Knot\"")
    expect hear("Bob", "You're").contains("== \"The Knot\", a 16-bar march by Ann ==")
    expect hear("Bob", ">>") == ">> partners turn right  [t]\n"
  })
}

test "composers who submit at once each get their own turn" with scenarios {
  with_server(() => {
    names = ["Ann", "Bob", "Cat"]
    enter_all(names)
    for name in names { draft_march(name, "Mine") }

    replies = simulate(only: [], () => tasks.map(names, name => send(name, "submit"))).join("")
    for turn in ["the next dance", "1 new dance to", "2 new dances to"] {
      expect replies.count(turn) == 1
    }

    expect send("Ann", "dances").count("\"Mine\"") == 3
  })
}

// A new guest comes in, and submits a march. Returns the reply to that.
fn bring_march(name: Str, title: Str) -> Text {
  enter(name)
  draft_march(name, title)
  send(name, "submit")
}

// Returns the titles in the rows of `dances` that have this label.
fn titles(viewer: Str, label: Str) -> List<Text> {
  rows = send(viewer, "dances").lines().filter(row => row.starts_with(label))
  lead_in = "{label}:".pad_end(11) + "\""
  rows.map(row => copy row.trim_prefix(lead_in).cut('"').0)
}

test "twenty new dances push the oldest of them out of the book, and no house dance"
    with scenarios {
  with_server(() => {
    enter("Ann")
    for number in 1..=20 {
      expect bring_march("G{number}", "Dance {number}").contains("Accepted!")
      _ = send("G{number}", "quit")
    }

    for number in 1..=20 { _ = hear("Ann", "== \"Dance {number}\"") }
    expect titles("Ann", "Playing") == ["Dance 20"] and titles("Ann", "Coming up").is_empty()

    var later: List<Text> = [
      "The Puffins' Reel", "The Last Ferry", "Haar on the Water", "Come Away In",
    ]
    for number in 4..=19 { later.push("Dance {number}") }
    expect titles("Ann", "Later") == later
  })
}

// G1 to G17 fill the book with D1 to D17. Then G17 submits other figures, and this returns as they
// begin.
fn submit_to_a_full_book(title: Str) {
  for number in 1..=17 {
    expect bring_march("G{number}", "D{number}").contains("Accepted!")
  }

  for number in 1..=17 { _ = hear("G17", "== \"D{number}\"") }
  _ = hear("G17", "== \"The Puffins' Reel\"")
  expect titles("G17", "Later").size == 20

  draft_march("G17", title, "circle right; circle left; partners swing; ones cast")
  expect send("G17", "submit").contains("Accepted!")
  _ = hear("G17", "== \"{title}\"")
  expect titles("G17", "Playing") == [title]
}

test "a revision takes its older version's place in a full book, and no other's" with scenarios {
  with_fastest_band(() => {
    submit_to_a_full_book("D17")
    during = titles("G17", "Later")
    expect during.size == 20 and during.has("D1") and not during.has("D17")

    _ = hear("G17", "== \"The Last Ferry\"")
    after = titles("G17", "Later")
    expect after.size == 20 and after.has("D1") and after.count(title => title == "D17") == 1
  })
}

test "one dance too many for a full book pushes out the oldest as it begins" with scenarios {
  with_fastest_band(() => {
    submit_to_a_full_book("D18")
    later = titles("G17", "Later")
    expect later.size == 20 and not later.has("D1") and later.has("D17")
  })
}

type Word =
  | add
  | change
  | drop
  | chart
  | compose
  | submit
  | draft
  | join
  | sit
  | floor
  | hall
  | o
  | ask
  | yes
  | no
  | say

test "no line stops the band or ends the connection" (lines: [(Word, Text)]) with scenarios {
  with_server(() => {
    enter("Ann")
    draft_march("Ann", "Mine")
    typed = lines.first_items(20)
      .map(((word, rest)) => { "{word.name} {rest.replace("\n", " ").first_bytes(1000)}" })
    expect send("Ann", (typed + ["who"]).join("\n")).ends_with("Here tonight: Ann\n")
    _ = hear("Ann", "==")
  })
}

type Filler = space | letter | kanji | not_utf8 | commands
type Slack = Int where -3 <= it <= 3
type Kilobytes = Int where 0 <= it <= 9

// A line whose size is near a multiple of 1,024 bytes, and which is sent in two pieces.
data Paste {
  head: Word?,
  filler: Filler,
  ends_in_quit: Bool,
  kilobytes: Kilobytes,
  slack: Slack,
  has_crlf: Bool,
  held_back: u16,  // This much of it is in the second piece.
}

fn Paste.line(self) -> List<u8> {
  head = if @head is some(word) { "{word.name} " } else { "" }
  tail = if @ends_in_quit { " quit" } else { "" }
  unit: List<u8> = match @filler {
    :space => [' ']
    :letter => ['x']
    :kanji => copy "語".bytes
    :not_utf8 => [0xff]
    :commands => copy "quit sit ".bytes
  }

  room = max(1024 * @kilobytes + @slack - head.size - tail.size, 0)
  concat([head, List.filled_by(room, at => unit[at % unit.size]), tail])
}

type Pastes = List<Paste> where it.size <= 5

test "only quit by itself sends a guest home, however a line is sized or split" (pastes: Pastes)
    with scenarios {
  with_server(() => {
    enter_all(["Ann", "Bob"])
    for paste in pastes {
      line = paste.line()
      bytes = concat([line, if paste.has_crlf { "\r\n" } else { "\n" }])
      cut = max(bytes.size - 1 - paste.held_back, 0)
      var heard = write_bytes("Ann", bytes[..cut], 100ms).bytes().utf8_lossy()

      // Her news keeps coming in the middle of a line.
      _ = send("Bob", "say Hi")
      heard.add(hear("Ann", "Bob says: Hi\n"))

      rest = write_bytes("Ann", concat([bytes[cut..], "who\n"]), 1s)
      heard.add(rest.bytes().utf8_lossy())
      if line.size <= 1024 and line.trim() == "quit".bytes {
        expect rest.is_closed() and heard.ends_with("Haste ye back!\n")
        return
      }

      expect not rest.is_closed() and heard.ends_with("Here tonight: Ann, Bob\n")
      if line.size > 1024 {
        expect heard.replace("Bob says: Hi\n", "") == "{too_long}Here tonight: Ann, Bob\n"
      } else {
        expect not heard.contains(too_long)
      }
    }
  })
}
