// What guests say, and then the limits on talk.
import tasks
import server/scenarios { wait, write_bytes }
import ../command
import ./helpers {
  catch_up, couples, enter, enter_all, hear, seat_couple, send, with_fastest_band, with_server,
}

test "what a guest says is told once to everyone else, wherever they are" with scenarios {
  with_server(() => {
    seat_couple("Ann", "Bob")
    enter_all(["Cat", "Dan"])
    _ = send("Cat", "join")
    expect send("Ann", "say Anyone for a reel?") == "You say: Anyone for a reel?\n"
    for name in ["Bob", "Cat", "Dan"] { expect catch_up(name) == "Ann says: Anyone for a reel?\n" }
    expect catch_up("Ann") == ""
    expect send("Ann", "help").contains("say WORDS")
  })
}

test "a guest who is standing out can talk, and hears" with scenarios {
  with_server(() => {
    seat_couple("Ann", "Bob")
    while not send("Ann", "hall").contains("standing out  <- you") { _ = hear("Ann", "==") }
    enter("Cat")
    expect send("Ann", "say Phew") == "You say: Phew\n"
    expect send("Cat", "say Well danced") == "Ann says: Phew\nYou say: Well danced\n"
    expect catch_up("Ann") == "Cat says: Well danced\n"
  })
}

test "words lose the spaces at their ends, and are otherwise passed on as typed" with scenarios {
  with_server(() => {
    enter_all(["Ann", "Bob"])
    expect send("Ann", "SAY   Ceud  Mìle Fàilte!  ") == "You say: Ceud  Mìle Fàilte!\n"
    expect catch_up("Bob") == "Ann says: Ceud  Mìle Fàilte!\n"
  })
}

test "words lose the tabs at their ends, and a byte that isn't UTF-8 is replaced" with scenarios {
  with_server(() => {
    enter_all(["Ann", "Bob"])
    not_utf8: List<u8> = [0xff]
    reply = write_bytes("Ann", concat(["say \ta", not_utf8, "b\t\n"]), 1s)
    expect reply.bytes() == "You say: a\u{fffd}b\n"
    expect write_bytes("Bob", "", 1s).bytes() == "Ann says: a\u{fffd}b\n"
  })
}

test "talk is heard in order, and isn't kept for a guest who gives their name later"
    with scenarios {
  with_server(() => {
    enter_all(["Ann", "Bob", "Cat"])
    _ = hear("Dan", "your name?")
    expect send("Ann", "say One") == "You say: One\n"
    expect send("Bob", "say Two") == "Ann says: One\nYou say: Two\n"
    expect send("Ann", "say Three") == "Bob says: Two\nYou say: Three\n"
    expect catch_up("Cat") == "Ann says: One\nBob says: Two\nAnn says: Three\n"
    expect send("Dan", "Dan") == "Come away in, Dan.\n{command.help}\n"
    expect catch_up("Dan") == ""
  })
}

test "words are 1 to 200 printable characters, or nobody else hears of them" with scenarios {
  with_server(() => {
    enter_all(["Ann", "Bob"])
    for words in ["é".repeat(200), "🎻".repeat(200)] {
      expect send("Ann", "say {words}") == "You say: {words}\n"
      expect catch_up("Bob") == "Ann says: {words}\n"
    }

    for rest in ["", "   ", " {"a".repeat(201)}", " a\tb", " a\u{1b}[2J", " a\r>> ones cast  [c]"] {
      expect send("Ann", "say{rest}") == "Type say WORDS, with up to 200 printable characters.\n"
      expect catch_up("Bob") == ""
    }
  })
}

test "saying a call's key doesn't answer it" with scenarios {
  with_server(() => {
    seat_couple("Ann", "Bob")
    _ = hear("Ann", "NOW")
    expect send("Ann", "o") == "On the beat! +3 (score 3, 1 in a row)\n"
    _ = hear("Ann", "NOW")
    expect send("Ann", "o").ends_with("(score 7, 2 in a row)\n")
    _ = hear("Ann", ">> partners swing  [s]\n   2\n   1")
    expect send("Ann", "say s") == "You say: s\n"
    expect send("Ann", "scores").contains("Ann          7 points, best run 2")
    _ = hear("Ann", "NOW")
    expect send("Ann", "s") == "On the beat! +3 (score 10, 3 in a row)\n"
  })
}

test "saying yes, or any other command, doesn't carry it out" with scenarios {
  with_server(() => {
    enter_all(["Ann", "Bob"])
    _ = send("Ann", "ask Bob")
    _ = catch_up("Bob")
    for words in ["yes Ann", "no Ann", "join", "quit"] {
      expect send("Bob", "say {words}") == "You say: {words}\n"
      expect catch_up("Ann") == "Bob says: {words}\n"
    }

    expect not send("Ann", "hall").contains("Promised")
    expect send("Bob", "yes Ann").starts_with("Ann and Bob will dance together next time.\n")
  })
}

test "a guest can talk to an empty hall, and can't pass for the caller" with scenarios {
  with_server(() => {
    enter("Ann")
    expect send("Ann", "say >> ones cast  [c]") == "You say: >> ones cast  [c]\n"
    enter("Bob")
    expect send("Ann", "say >> ones cast  [c]") == "You say: >> ones cast  [c]\n"
    expect catch_up("Bob") == "Ann says: >> ones cast  [c]\n"
  })
}

test "guests who talk at once are all heard, and in the same order by everyone" with scenarios {
  with_server(() => {
    names = ["Ann", "Bob", "Cat"]
    enter_all(["Ann", "Bob", "Cat", "Dan"])
    replies = simulate(only: [], () => tasks.map(names, name => send(name, "say One\nsay Two")))
    heard = catch_up("Dan")
    expect heard.lines().size == 6
    for at, name in names {
      expect heard.lines().filter(line => line.starts_with(name))
        == ["{name} says: One", "{name} says: Two"]
      expect (replies[at] + catch_up(name)).replace("You say:", "{name} says:") == heard
    }
  })
}

const too_fast = "You're talking too fast. Try again in a moment.\n"
const too_noisy = "The hall is too noisy. Try again in a moment.\n"

// Leaves out the headings of the dances, which even a guest who is sitting hears.
fn without_headings(heard: Str) -> Text {
  heard.lines().filter(line => not line.starts_with("==")).map(line => "{line}\n").join("")
}

test "in ten seconds by the clock, a guest may make 5 remarks, and the hall 20" with scenarios {
  with_fastest_band(() => {
    enter_all(["Ann", "Bob", "Cat", "Dan", "Eve"])
    for name in ["Ann", "Bob", "Cat", "Dan"] {
      expect send(name, "say Hi\n".repeat(5)).ends_with("You say: Hi\n".repeat(5))
    }

    _ = send("Dan", "quit")
    expect send("Eve", "say Hello").ends_with("Dan says: Hi\n{too_noisy}")
    expect send("Ann", "say Hello").ends_with("Dan says: Hi\n{too_fast}")
    expect send("Ann", "say") == "Type say WORDS, with up to 200 printable characters.\n"

    wait(5200ms)
    expect without_headings(send("Eve", "say Hello\n".repeat(5))) == too_noisy.repeat(5)
    wait(6s)
    expect without_headings(send("Eve", "say Now\n".repeat(5))) == "You say: Now\n".repeat(5)
    for name in ["Ann", "Bob", "Cat"] {
      expect catch_up(name).lines().filter(line => line.starts_with("Eve")).join("\n") + "\n"
        == "Eve says: Now\n".repeat(5)
    }
  })
}

test "of the guests who talk at once, just twenty remarks are heard" with scenarios {
  with_server(() => {
    names = ["Ann", "Bob", "Cat", "Dan", "Eve"]
    enter_all(["Ann", "Bob", "Cat", "Dan", "Eve", "Fay"])
    replies = simulate(only: [], () => tasks.map(names, name => send(name, "say Hi\n".repeat(5))))
    all = replies.join("")
    expect all.count("You say") == 20 and all.count(too_noisy) == 5
    expect catch_up("Fay").count("says: Hi") == 20
  })
}

test "a dancer who is slow to read keeps their place through a flood of talk" with scenarios {
  with_server(() => {
    seat_couple("Ann", "Bob")
    enter("Eve")
    words = "a".repeat(200)
    var replies = ""
    for _ in 0..30 { replies.add(send("Eve", "say {words}\n".repeat(100))) }

    wait(2m)  // Bob reads nothing at all in this time.
    expect send("Eve", "who").ends_with("Here tonight: Ann, Bob, Eve\n")
    expect couples("Eve").any(row => row.starts_with("Ann Bob"))
    expect replies == "You say: {words}\n".repeat(5) + too_fast.repeat(2995)
    heard = catch_up("Bob")
    expect heard.count("Eve says") == 5 and not heard.contains("missed some talk")
  })
}
