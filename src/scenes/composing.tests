// Writing and submitting dances, and then the band's book.
import tasks
import server/scenarios
import ./helpers {
  draft_march, enter, enter_all, hear, send, sound_march, with_fastest_band, with_server,
}

test "a dance is refused until it's mended, and is then the next one called" with scenarios {
  with_server(() => {
    enter_all(["Ann", "Bob"])
    expect send("Ann", "submit") == "Start with compose TUNE TITLE, as in: compose reel Flings\n"
    expect send("Ann", "compose march The Knot").contains("\"The Knot\", a 16-bar march by Ann")
    expect send("Ann", "add partners turn keep; neighbors turn").contains("tangle in bar 5")
    expect send("Ann", "chart").contains("TANGLE in 2") and send("Ann", "chart 2").contains("!")
    expect send("Ann", "submit")
      == "Not accepted: there's a tangle in bar 5: L1's right hand holds two others at once.\n"

    _ = send("Ann", "change 1 partners turn")
    expect send("Ann", "submit") == "Not accepted: it takes 8 bars, and a march has 16.\n"
    _ = send("Ann", "add circle left; circle right")
    expect send("Ann", "submit").starts_with("Not accepted: everyone ends where they began")
    _ = send("Ann", "drop\nadd ones cast")
    expect send("Ann", "draft").ends_with("It works! Type submit to have it danced.\n")
    expect send("Ann", "submit") == "Accepted! Yours is the next dance.\n"
    expect send("Ann", "submit").starts_with("You have a dance coming up already.")

    // Changing the draft, or going home, doesn't touch what was accepted.
    _ = send("Ann", "drop 1\nquit")
    expect send("Bob", "join").starts_with("Coming up: \"The Knot\"")
    expect hear("Bob", "You're").contains("== \"The Knot\", a 16-bar march by Ann ==")
    expect hear("Bob", ">>") == ">> partners turn right  [t]\n"
  })
}

test "each of a composer's mistakes gets its own advice, and leaves the draft alone"
    with scenarios {
  with_server(() => {
    enter("Ann")
    expect send("Ann", "compose jig") == "It needs a title, of up to 40 printable characters.\n"
    _ = send("Ann", "compose march X")
    expect send("Ann", "drop") == "Your draft has no figures yet.\n"
    expect send("Ann", "add") == "Which figure? Type figures for a list.\n"
    expect send("Ann", "add jump") == "I don't know the figure \"jump\". Type figures for a list.\n"
    expect send("Ann", "add ones set keep") == "A set takes no hands, so there are none to keep.\n"

    _ = send("Ann", "add {sound_march}")
    expect send("Ann", "add ones set") == "That would make 18 bars, and the tune has only 16.\n"
    expect send("Ann", "drop 5") == "Give a figure's number, from 1 to 4.\n"
    expect send("Ann", "compose polka Y")
      == "Type compose TUNE TITLE. The tunes are march (16 bars), reel (32 bars), jig (32 bars), "
        + "strathspey (32 bars).\n"
    draft = send("Ann", "draft")
    expect draft.starts_with("\"X\", a 16-bar march by Ann\n") and draft.count(". bars ") == 4

    _ = send("Ann", "compose reel Y")
    expect send("Ann", "draft")
      .starts_with("\"Y\", a 32-bar reel by Ann\n0 of 32 bars, ending L1 R1 over L2 R2.\n")
  })
}

test "composers who submit at once each get their own turn" with scenarios {
  with_server(() => {
    names = ["Ann", "Bob", "Cat"]
    enter_all(names)
    for name in names { draft_march(name, "Mine") }

    replies = simulate(only: [], () => tasks.map(names, name => send(name, "submit"))).join("")
    for turn in ["the next dance", "1 new dance to", "2 new dances to"] {
      expect replies.count(turn) == 1
    }

    expect send("Ann", "dances").count("\"Mine\"") == 3
  })
}

// A new guest comes in, and submits a march. Returns the reply to that.
fn bring_march(name: Str, title: Str) -> Text {
  enter(name)
  draft_march(name, title)
  send(name, "submit")
}

// Returns the titles in the rows of `dances` that have this label.
fn titles(viewer: Str, label: Str) -> List<Text> {
  rows = send(viewer, "dances").lines().filter(row => row.starts_with(label))
  lead_in = "{label}:".pad_end(11) + "\""
  rows.map(row => copy row.trim_prefix(lead_in).cut('"').0)
}

test "a composer may have one dance waiting, and the band twenty" with scenarios {
  with_server(() => {
    for number in 1..20 {
      expect bring_march("G{number}", "Mine").starts_with("Accepted!")
    }

    expect bring_march("G20", "Mine")
      == "Accepted! The band has 19 new dances to play before yours.\n"
    expect send("G20", "submit")
      == "You have a dance coming up already. Try again once it has begun.\n"
    expect bring_march("G21", "Mine")
      == "The band has too many new dances to learn. Try again after the next one.\n"
    expect send("G21", "draft").ends_with("It works! Type submit to have it danced.\n")
  })
}

test "twenty new dances push the oldest of them out of the book, and no house dance"
    with scenarios {
  with_server(() => {
    enter("Ann")
    for number in 1..=20 {
      expect bring_march("G{number}", "Dance {number}").contains("Accepted!")
      _ = send("G{number}", "quit")
    }

    for number in 1..=20 { _ = hear("Ann", "== \"Dance {number}\"") }
    expect titles("Ann", "Playing") == ["Dance 20"] and titles("Ann", "Coming up").is_empty()

    var later: List<Text> = [
      "The Puffins' Reel", "The Last Ferry", "Haar on the Water", "Come Away In",
    ]
    for number in 4..=19 { later.push("Dance {number}") }
    expect titles("Ann", "Later") == later
  })
}

// G1 to G17 fill the book with D1 to D17. Then G17 submits other figures, and this returns as they
// begin.
fn submit_to_a_full_book(title: Str) {
  for number in 1..=17 {
    expect bring_march("G{number}", "D{number}").contains("Accepted!")
  }

  for number in 1..=17 { _ = hear("G17", "== \"D{number}\"") }
  _ = hear("G17", "== \"The Puffins' Reel\"")
  expect titles("G17", "Later").size == 20

  draft_march("G17", title, "circle right; circle left; partners swing; ones cast")
  expect send("G17", "submit").contains("Accepted!")
  _ = hear("G17", "== \"{title}\"")
  expect titles("G17", "Playing") == [title]
}

test "a revision takes its older version's place in a full book, and no other's" with scenarios {
  with_fastest_band(() => {
    submit_to_a_full_book("D17")
    during = titles("G17", "Later")
    expect during.size == 20 and during.has("D1") and not during.has("D17")

    _ = hear("G17", "== \"The Last Ferry\"")
    after = titles("G17", "Later")
    expect after.size == 20 and after.has("D1") and after.count(title => title == "D17") == 1
  })
}

test "one dance too many for a full book pushes out the oldest as it begins" with scenarios {
  with_fastest_band(() => {
    submit_to_a_full_book("D18")
    later = titles("G17", "Later")
    expect later.size == 20 and not later.has("D1") and later.has("D17")
  })
}
