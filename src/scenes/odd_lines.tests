// Lines that are mistaken, overlong or random.
import server/scenarios { write_bytes }
import ./helpers {
  catch_up, couples, draft_march, enter, enter_all, hear, seat_couple, send, with_server,
}

test "a sentence that begins with quit, sit, join or submit changes nothing" with scenarios {
  with_server(() => {
    seat_couple("Ann", "Dan")
    enter_all(["Bob", "Cat"])
    draft_march("Ann", "Mine")
    _ = send("Ann", "ask Bob")
    expect send("Bob", "yes Ann").contains("Ann and Bob will dance together next time.")
    _ = catch_up("Ann")
    before = send("Cat", "hall\ndances").cut_text("~ the band ~").1

    expect send("Ann", "sit with me") == "Type sit by itself, or say WORDS to talk.\n"
    expect send("Ann", "Quit pushing, Bob!") == "Type quit by itself, or say WORDS to talk.\n"
    expect send("Ann", "submit to the music") == "Type submit by itself, or say WORDS to talk.\n"
    expect send("Cat", "join us, Dan!") == "Type join by itself, or say WORDS to talk.\n"
    expect catch_up("Bob") == ""
    after = send("Cat", "hall\ndances")
    expect after.cut_text("~ the band ~").1 == before
    expect after.contains("Promised: Ann and Bob\n") and not after.contains("Coming up")
    expect send("Cat", "sit") == "You're sitting already.\n"

    goodbye = write_bytes("Ann", "  QUIT  \n", 1s)
    expect goodbye.bytes() == "Haste ye back!\n" and goodbye.is_closed()
  })
}

const too_long = "That line was too long.\n"

test "a guest's overlong line gets one reply, and costs them nothing" with scenarios {
  with_server(() => {
    seat_couple("Ann", "Bob")
    _ = hear("Ann", "NOW")
    expect send("Ann", "o").contains("score 3")
    draft_march("Ann", "Mine")

    expect send("Ann", "say {"語".repeat(340)}")
      == "Type say WORDS, with up to 200 printable characters.\n"
    expect send("Ann", "say {"語".repeat(341)}") == too_long
    expect send("Ann", "{" ".repeat(100_000)}quit") == too_long
    expect write_bytes("Ann", "x".repeat(2000), 1s).bytes() == too_long
    expect hear("Ann", ">>") == ">> circle right 4  [o]\n"
    expect send("Ann", "\ndraft").starts_with("\"Mine\", a 16-bar march by Ann\n  1. bars 1-4")
    expect send("Ann", "scores").contains("Ann          3 points")
    expect couples("Ann").has("Ann Bob ones")
  })
}

test "an overlong line before a name ends the connection" with scenarios {
  with_server(() => {
    _ = hear("nameless", "your name?")
    refusal = write_bytes("nameless", "x".repeat(2000) + each("", "\n"), 1s)
    expect refusal.bytes() == too_long and refusal.is_closed()
  })
}

type Word =
  | add
  | change
  | drop
  | chart
  | compose
  | submit
  | draft
  | join
  | sit
  | floor
  | hall
  | o
  | ask
  | yes
  | no
  | say

test "no line stops the band or ends the connection" (lines: [(Word, Text)]) with scenarios {
  with_server(() => {
    enter("Ann")
    draft_march("Ann", "Mine")
    typed = lines.first_items(20)
      .map(((word, rest)) => { "{word.name} {rest.replace("\n", " ").first_bytes(1000)}" })
    expect send("Ann", (typed + ["who"]).join("\n")).ends_with("Here tonight: Ann\n")
    _ = hear("Ann", "==")
  })
}

type Filler = space | letter | kanji | not_utf8 | commands
type Slack = Int where -3 <= it <= 3
type Kilobytes = Int where 0 <= it <= 9

// A line whose size is near a multiple of 1,024 bytes, and which is sent in two pieces.
data Paste {
  head: Word?,
  filler: Filler,
  ends_in_quit: Bool,
  kilobytes: Kilobytes,
  slack: Slack,
  has_crlf: Bool,
  held_back: u16,  // This much of it is in the second piece.
}

fn Paste.line(self) -> List<u8> {
  head = if @head is some(word) { "{word.name} " } else { "" }
  tail = if @ends_in_quit { " quit" } else { "" }
  unit: List<u8> = match @filler {
    :space => [' ']
    :letter => ['x']
    :kanji => copy "語".bytes
    :not_utf8 => [0xff]
    :commands => copy "quit sit ".bytes
  }

  room = max(1024 * @kilobytes + @slack - head.size - tail.size, 0)
  concat([head, List.filled_by(room, at => unit[at % unit.size]), tail])
}

type Pastes = List<Paste> where it.size <= 5

test "only quit by itself sends a guest home, however a line is sized or split" (pastes: Pastes)
    with scenarios {
  with_server(() => {
    enter_all(["Ann", "Bob"])
    for paste in pastes {
      line = paste.line()
      bytes = concat([line, if paste.has_crlf { "\r\n" } else { "\n" }])
      cut = max(bytes.size - 1 - paste.held_back, 0)
      var heard = write_bytes("Ann", bytes[..cut], 100ms).bytes().utf8_lossy()

      // Her news keeps coming in the middle of a line.
      _ = send("Bob", "say Hi")
      heard.add(hear("Ann", "Bob says: Hi\n"))

      rest = write_bytes("Ann", concat([bytes[cut..], "who\n"]), 1s)
      heard.add(rest.bytes().utf8_lossy())
      if line.size <= 1024 and line.trim() == "quit".bytes {
        expect rest.is_closed() and heard.ends_with("Haste ye back!\n")
        return
      }

      expect not rest.is_closed() and heard.ends_with("Here tonight: Ann, Bob\n")
      if line.size > 1024 {
        expect heard.replace("Bob says: Hi\n", "") == "{too_long}Here tonight: Ann, Bob\n"
      } else {
        expect not heard.contains(too_long)
      }
    }
  })
}
