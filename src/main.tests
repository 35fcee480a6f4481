import tasks
import server/scenarios { write_bytes }
import ./scenes/helpers {
  catch_up, couples, draft_march, enter, enter_all, hear, seat_couple, send, with_fastest_band,
  with_server,
}

test "a sentence that begins with quit, sit, join or submit changes nothing" with scenarios {
  with_server(() => {
    seat_couple("Ann", "Dan")
    enter_all(["Bob", "Cat"])
    draft_march("Ann", "Mine")
    _ = send("Ann", "ask Bob")
    expect send("Bob", "yes Ann").contains("Ann and Bob will dance together next time.")
    _ = catch_up("Ann")
    before = send("Cat", "hall\ndances").cut_text("~ the band ~").1

    expect send("Ann", "sit with me") == "Type sit by itself, or say WORDS to talk.\n"
    expect send("Ann", "Quit pushing, Bob!") == "Type quit by itself, or say WORDS to talk.\n"
    expect send("Ann", "submit to the music") == "Type submit by itself, or say WORDS to talk.\n"
    expect send("Cat", "join us, Dan!") == "Type join by itself, or say WORDS to talk.\n"
    expect catch_up("Bob") == ""
    after = send("Cat", "hall\ndances")
    expect after.cut_text("~ the band ~").1 == before
    expect after.contains("Promised: Ann and Bob\n") and not after.contains("Coming up")
    expect send("Cat", "sit") == "You're sitting already.\n"

    goodbye = write_bytes("Ann", "  QUIT  \n", 1s)
    expect goodbye.bytes() == "Haste ye back!\n" and goodbye.is_closed()
  })
}

const too_long = "That line was too long.\n"

test "a guest's overlong line gets one reply, and costs them nothing" with scenarios {
  with_server(() => {
    seat_couple("Ann", "Bob")
    _ = hear("Ann", "NOW")
    expect send("Ann", "o").contains("score 3")
    draft_march("Ann", "Mine")

    expect send("Ann", "say {"語".repeat(340)}")
      == "Type say WORDS, with up to 200 printable characters.\n"
    expect send("Ann", "say {"語".repeat(341)}") == too_long
    expect send("Ann", "{" ".repeat(100_000)}quit") == too_long
    expect write_bytes("Ann", "x".repeat(2000), 1s).bytes() == too_long
    expect hear("Ann", ">>") == ">> circle right 4  [o]\n"
    expect send("Ann", "\ndraft").starts_with("\"Mine\", a 16-bar march by Ann\n  1. bars 1-4")
    expect send("Ann", "scores").contains("Ann          3 points")
    expect couples("Ann").has("Ann Bob ones")
  })
}

test "an overlong line before a name ends the connection" with scenarios {
  with_server(() => {
    _ = hear("nameless", "your name?")
    refusal = write_bytes("nameless", "x".repeat(2000) + each("", "\n"), 1s)
    expect refusal.bytes() == too_long and refusal.is_closed()
  })
}

test "a dance is refused until it's mended, and is then the next one called" with scenarios {
  with_server(() => {
    enter_all(["Ann", "Bob"])
    expect send("Ann", "submit").starts_with("Start with compose")
    expect send("Ann", "compose march The Knot").contains("\"The Knot\", a 16-bar march by Ann")
    expect send("Ann", "add partners turn keep; neighbors turn").contains("tangle in bar 5")
    expect send("Ann", "chart").contains("TANGLE in 2") and send("Ann", "chart 2").contains("!")
    expect send("Ann", "submit")
      == "Not accepted: there's a tangle in bar 5: L1's right hand holds two others at once.\n"

    _ = send("Ann", "change 1 partners turn")
    expect send("Ann", "submit") == "Not accepted: it takes 8 bars, and a march has 16.\n"
    _ = send("Ann", "add circle left; circle right")
    expect send("Ann", "submit").starts_with("Not accepted: everyone ends where they began")
    _ = send("Ann", "drop\nadd ones cast")
    expect send("Ann", "draft").ends_with("It works! Type submit to have it danced.\n")
    expect send("Ann", "submit") == "Accepted! Yours is the next dance.\n"
    expect send("Ann", "submit").starts_with("You have a dance coming up already.")

    // Changing the draft, or going home, doesn't touch what was accepted.
    _ = send("Ann", "drop 1\nquit")
    expect send("Bob", "join").starts_with("Coming up: \"The Knot\"")
    expect hear("Bob", "You're").contains("== \"The Knot\", a 16-bar march by Ann ==")
    expect hear("Bob", ">>") == ">> partners turn right  [t]\n"
  })
}

test "composers who submit at once each get their own turn" with scenarios {
  with_server(() => {
    names = ["Ann", "Bob", "Cat"]
    enter_all(names)
    for name in names { draft_march(name, "Mine") }

    replies = simulate(only: [], () => tasks.map(names, name => send(name, "submit"))).join("")
    for turn in ["the next dance", "1 new dance to", "2 new dances to"] {
      expect replies.count(turn) == 1
    }

    expect send("Ann", "dances").count("\"Mine\"") == 3
  })
}

// A new guest comes in, and submits a march. Returns the reply to that.
fn bring_march(name: Str, title: Str) -> Text {
  enter(name)
  draft_march(name, title)
  send(name, "submit")
}

// Returns the titles in the rows of `dances` that have this label.
fn titles(viewer: Str, label: Str) -> List<Text> {
  rows = send(viewer, "dances").lines().filter(row => row.starts_with(label))
  lead_in = "{label}:".pad_end(11) + "\""
  rows.map(row => copy row.trim_prefix(lead_in).cut('"').0)
}

test "twenty new dances push the oldest of them out of the book, and no house dance"
    with scenarios {
  with_server(() => {
    enter("Ann")
    for number in 1..=20 {
      expect bring_march("G{number}", "Dance {number}").contains("Accepted!")
      _ = send("G{number}", "quit")
    }

    for number in 1..=20 { _ = hear("Ann", "== \"Dance {number}\"") }
    expect titles("Ann", "Playing") == ["Dance 20"] and titles("Ann", "Coming up").is_empty()

    var later: List<Text> = [
      "The Puffins' Reel", "The Last Ferry", "Haar on the Water", "Come Away In",
    ]
    for number in 4..=19 { later.push("Dance {number}") }
    expect titles("Ann", "Later") == later
  })
}

// G1 to G17 fill the book with D1 to D17. Then G17 submits other figures, and this returns as they
// begin.
fn submit_to_a_full_book(title: Str) {
  for number in 1..=17 {
    expect bring_march("G{number}", "D{number}").contains("Accepted!")
  }

  for number in 1..=17 { _ = hear("G17", "== \"D{number}\"") }
  _ = hear("G17", "== \"The Puffins' Reel\"")
  expect titles("G17", "Later").size == 20

  draft_march("G17", title, "circle right; circle left; partners swing; ones cast")
  expect send("G17", "submit").contains("Accepted!")
  _ = hear("G17", "== \"{title}\"")
  expect titles("G17", "Playing") == [title]
}

test "a revision takes its older version's place in a full book, and no other's" with scenarios {
  with_fastest_band(() => {
    submit_to_a_full_book("D17")
    during = titles("G17", "Later")
    expect during.size == 20 and during.has("D1") and not during.has("D17")

    _ = hear("G17", "== \"The Last Ferry\"")
    after = titles("G17", "Later")
    expect after.size == 20 and after.has("D1") and after.count(title => title == "D17") == 1
  })
}

test "one dance too many for a full book pushes out the oldest as it begins" with scenarios {
  with_fastest_band(() => {
    submit_to_a_full_book("D18")
    later = titles("G17", "Later")
    expect later.size == 20 and not later.has("D1") and later.has("D17")
  })
}

type Word =
  | add
  | change
  | drop
  | chart
  | compose
  | submit
  | draft
  | join
  | sit
  | floor
  | hall
  | o
  | ask
  | yes
  | no
  | say

test "no line stops the band or ends the connection" (lines: [(Word, Text)]) with scenarios {
  with_server(() => {
    enter("Ann")
    draft_march("Ann", "Mine")
    typed = lines.first_items(20)
      .map(((word, rest)) => { "{word.name} {rest.replace("\n", " ").first_bytes(1000)}" })
    expect send("Ann", (typed + ["who"]).join("\n")).ends_with("Here tonight: Ann\n")
    _ = hear("Ann", "==")
  })
}

type Filler = space | letter | kanji | not_utf8 | commands
type Slack = Int where -3 <= it <= 3
type Kilobytes = Int where 0 <= it <= 9

// A line whose size is near a multiple of 1,024 bytes, and which is sent in two pieces.
data Paste {
  head: Word?,
  filler: Filler,
  ends_in_quit: Bool,
  kilobytes: Kilobytes,
  slack: Slack,
  has_crlf: Bool,
  held_back: u16,  // This much of it is in the second piece.
}

fn Paste.line(self) -> List<u8> {
  head = if @head is some(word) { "{word.name} " } else { "" }
  tail = if @ends_in_quit { " quit" } else { "" }
  unit: List<u8> = match @filler {
    :space => [' ']
    :letter => ['x']
    :kanji => copy "語".bytes
    :not_utf8 => [0xff]
    :commands => copy "quit sit ".bytes
  }

  room = max(1024 * @kilobytes + @slack - head.size - tail.size, 0)
  concat([head, List.filled_by(room, at => unit[at % unit.size]), tail])
}

type Pastes = List<Paste> where it.size <= 5

test "only quit by itself sends a guest home, however a line is sized or split" (pastes: Pastes)
    with scenarios {
  with_server(() => {
    enter_all(["Ann", "Bob"])
    for paste in pastes {
      line = paste.line()
      bytes = concat([line, if paste.has_crlf { "\r\n" } else { "\n" }])
      cut = max(bytes.size - 1 - paste.held_back, 0)
      var heard = write_bytes("Ann", bytes[..cut], 100ms).bytes().utf8_lossy()

      // Her news keeps coming in the middle of a line.
      _ = send("Bob", "say Hi")
      heard.add(hear("Ann", "Bob says: Hi\n"))

      rest = write_bytes("Ann", concat([bytes[cut..], "who\n"]), 1s)
      heard.add(rest.bytes().utf8_lossy())
      if line.size <= 1024 and line.trim() == "quit".bytes {
        expect rest.is_closed() and heard.ends_with("Haste ye back!\n")
        return
      }

      expect not rest.is_closed() and heard.ends_with("Here tonight: Ann, Bob\n")
      if line.size > 1024 {
        expect heard.replace("Bob says: Hi\n", "") == "{too_long}Here tonight: Ann, Bob\n"
      } else {
        expect not heard.contains(too_long)
      }
    }
  })
}
