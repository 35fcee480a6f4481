// Coming into the lines and leaving them, while the band plays.
import tasks
import server/scenarios { checkpoint, close, wait }
import ./helpers { enter, enter_all, hear, seat_couple, send, with_fastest_band, with_server }

test "newcomers come in at an end when the tune starts again" with scenarios {
  with_server(() => {
    for name in ["Ann", "Bob"] {
      enter(name)
      expect send(name, "join").starts_with("You'll come in at an end of the lines in about 28 s.")
    }

    expect send("Ann", "join") == "You've joined already.\n"
    expect send("Ann", "hall").ends_with("Waiting to come in: Ann, Bob\n")
    expect hear("Bob", "You're").ends_with("""
      == "Come Away In", a 16-bar march by the band ==
      Your set: L1 Ann   R1 Bob   L2 (Isla)   R2 (Fergus)
      You're R1, robin of the ones. Dance for: partners, neighbors, ones, robins, seconds.

      """)
    expect hear("Ann", "You're").contains("You're L1, lark of the ones.")
    expect send("Bob", "hall").lines()[3] == `           Ann \/ Bob           ones  <- you`
  })
}

test "a lone player stands out in peace at the end, and comes back among the twos" with scenarios {
  with_fastest_band(() => {
    enter("Ann")
    _ = send("Ann", "join")
    rows = hear("Ann", "Catch your breath").lines()
    expect rows[rows.size - 3].starts_with("== ")
    expect rows.last_items(2) == [
      "You've reached the end of the hall. Catch your breath this time.",
      "Type ask to find a partner.",
    ]

    next = hear("Ann", "You're").lines()
    expect next[0].starts_with("== ") and next[2].starts_with("You're L2, lark of the twos.")
  })
}

test "a stand-in takes over in mid-figure from a player who hangs up" with scenarios {
  with_server(() => {
    seat_couple("Ann", "Bob")
    wait(5600ms)
    before = send("Bob", "floor")
    expect before.contains("+ bar 1 ")
      and before.ends_with("L1 Ann   R1 Bob   L2 (Isla)   R2 (Fergus)\n")
    close("Ann")
    expect hear("Bob", "Ann") == "Ann has left your set, and a stand-in steps in.\n"
    expect before.ends_with(send("Bob", "floor").replace("(Mhairi)", "Ann"))
    expect send("Bob", "sit") == "You sit down, and a stand-in takes your place.\n"
    expect send("Bob", "sit") == "You're sitting already.\n"
  })
}

test "every beat lasts its full length, the last one too, whoever comes and goes" with scenarios {
  with_server(() => {
    seat_couple("Ann", "Bob")
    enter("Cat")
    _ = hear("Cat", "==")
    began = checkpoint().at
    length = (8 + 64) * 600  // The intro and a reel, in ms
    while checkpoint().at - began < length - 300 {
      enter("Dan")
      _ = send("Dan", "join\nsit\njoin")
      close("Dan")
      wait(150ms)
    }

    close("Ann")
    _ = hear("Cat", "==")

    // Even in an empty hall, a scene hears a line up to 1 ms after it's sent.
    expect (checkpoint().at - began - length).abs() <= 1
  })
}

test "players who join and leave at once each end up with one place or none" with scenarios {
  with_server(() => {
    names = ["Ann", "Bob", "Cat", "Dan", "Eve"]
    enter_all(names)
    simulate(only: [], () => {
      _ = tasks.map(names, name => send(name, if name < "D" { "join\njoin" } else { "join\nsit" }))
    })

    _ = hear("Ann", "You're")
    chart = send("Ann", "hall")
    words = chart.split_in(ascii_set(" ,\n")).list()  // Cat is also the start of (Catriona).
    expect names.map(name => words.count(word => word == name)) == [1, 1, 1, 0, 0]
  })
}

test "the card and the list of dances show what the band is playing" with scenarios {
  with_server(() => {
    enter("Ann")
    expect send("Ann", "card") == """
      "Come Away In", a 16-bar march by the band
        1. bars 1-4    circle left 4 keep
        2. bars 5-8    circle right 4
        3. bars 9-12   partners swing
        4. bars 13-16  ones cast

      """
    _ = hear("Ann", "Puffins")
    expect send("Ann", "dances").starts_with("Playing:   \"The Puffins' Reel\", a 32-bar reel")
  })
}
