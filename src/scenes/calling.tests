// Calls, the answers to them, and points.
import server/scenarios { wait }
import ./helpers { enter, enter_all, hear, seat_couple, send, sound_march, with_server }

test "the example of dancing in README.md runs as shown" with scenarios {
  with_server(() => {
    enter("Ann")
    _ = send("Ann", "join")
    heard = hear("Ann", "You're") + hear("Ann", "NOW")
    expect heard.ends_with("""
      == "Come Away In", a 16-bar march by the band ==
      Your set: L1 Ann   R1 (Lachlan)   L2 (Isla)   R2 (Fergus)
      You're L1, lark of the ones. Dance for: partners, neighbors, ones, larks, firsts.
      Type ask to find a partner.
      >> circle left 4 keep  [o]
         2
         1
         NOW

      """)
    expect send("Ann", "o") == "On the beat! +3 (score 3, 1 in a row)\n"
  })
}

test "answers are judged against the beat" with scenarios {
  with_server(() => {
    seat_couple("Ann", "Bob")
    expect send("Ann", "o") == "Wait for the next call.\n"
    expect hear("Ann", ">>") == ">> circle left 4 keep  [o]\n"
    expect send("Ann", "o") == "Wait for it!\n"
    expect hear("Ann", "NOW") == "   2\n   1\n   NOW\n"
    expect send("Ann", "o") == "On the beat! +3 (score 3, 1 in a row)\n"
    expect send("Bob", "circle").ends_with("On the beat! +3 (score 3, 1 in a row)\n")

    _ = hear("Ann", "   1")
    wait(300ms)
    expect send("Ann", "O") == "A bit early. +2 hand in hand (score 5, 2 in a row)\n"
    expect hear("Bob", "Missed").ends_with("   NOW\nMissed that one!\n")

    _ = hear("Ann", "[s]\n   2\n   1\n   NOW")
    wait(400ms)
    expect send("Ann", "s") == "A bit late. +1 (score 6, 3 in a row)\n"
    expect send("Ann", "scores").lines()
      == ["  1. Ann          6 points, best run 3", "  2. Bob          3 points, best run 1"]
  })
}

test "a flood of answers scores once, and never on the beat" with scenarios {
  with_server(() => {
    seat_couple("Ann", "Bob")
    _ = hear("Ann", ">>")
    var replies = ""
    for _ in 0..30 { replies.add(send("Ann", "o\no\no")) }
    expect replies.count("+") == 1 and replies.contains("A bit early. +1")
  })
}

test "those who are waiting can practice, and those who are sitting hear no calls" with scenarios {
  with_server(() => {
    enter_all(["Ann", "Bob"])
    _ = send("Ann", "join")
    _ = hear("Ann", "NOW")
    expect send("Bob", "o") == "There's no call for you to answer just now.\n"
    expect send("Ann", "o") == "On the beat! (practice)\n"

    _ = hear("Ann", "You're")
    _ = hear("Ann", "   1")
    _ = send("Ann", "sit")
    expect send("Ann", "o") == "There's no call for you to answer just now.\n"
    expect hear("Ann", "==").lines().size == 1
    expect send("Ann", "scores").count(" 0 points") == 2
  })
}

test "a guest who is waiting has one try at a call, and can sit back down and watch"
    with scenarios {
  with_server(() => {
    enter("Ann")
    _ = send("Ann", "join")
    _ = hear("Ann", "NOW")
    expect send("Ann", "s") == "It was circle. (practice)\n"
    expect send("Ann", "o") == "There's no call for you to answer just now.\n"
    expect send("Ann", "sit") == "You sit back down.\n"
    expect not send("Ann", "hall").contains("Waiting")
    expect send("Ann", "floor").ends_with("L1 (Morag)   R1 (Hamish)   L2 (Isla)   R2 (Fergus)\n")
  })
}

test "a guest who joins during a count is told the call, and can practice it" with scenarios {
  with_server(() => {
    enter_all(["Ann", "Bob"])
    _ = send("Ann", "join")
    _ = hear("Ann", "   2")
    expect send("Bob", "join").ends_with(">> circle left 4 keep  [o]\n")
    expect hear("Bob", "NOW") == "   1\n   NOW\n"
    expect send("Bob", "o") == "On the beat! (practice)\n"
  })
}

test "a wheel that is kept into another is danced, and earns the bonus" with scenarios {
  with_server(() => {
    enter("Ann")
    _ = send("Ann", "compose march Wheels\nadd wheel right keep")
    expect send("Ann", "add wheel right; partners swing; ones cast").contains("It works!")
    expect send("Ann", "submit\njoin").starts_with("Accepted!")
    _ = hear("Ann", ">> wheel right 4  [w]\n   2\n   1\n   NOW")
    expect send("Ann", "w") == "On the beat! +4 hand in hand (score 4, 1 in a row)\n"
  })
}

const every_command_but_quit: List<Text> = [
  "compose march Flings",
  "compose",
  "add {sound_march}",
  "change 1 wheel right",
  "draft",
  "chart",
  "chart 1",
  "submit",
  "submit",
  "drop",
  "submit",
  "hall",
  "floor",
  "card",
  "dances",
  "figures",
  "who",
  "help",
  "scores",
  "join",
  "sit",
  "ask Ann",
  "no Bob",
  "ask Bob as robin",
  "yes Ann",
  "sit",
  "ask",
  "sit",
  "join",
  "say o",
  "say",
  "jion",
  "",
]

test "no command changes a guest's points, whoever types it" with scenarios {
  with_server(() => {
    seat_couple("Ann", "Bob")
    _ = hear("Ann", "NOW")
    expect send("Ann", "o").contains("score 3")
    for line in every_command_but_quit {
      for name in ["Ann", "Bob"] {
        expect send(name, "{line}\nscores").contains("Ann          3 points")
      }
    }

    _ = send("Bob", "quit")
    expect send("other", "Ann\nCat\nscores").contains("Ann          3 points")
  })
}
