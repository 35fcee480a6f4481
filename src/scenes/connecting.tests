// Giving a name, and the ways that a connection ends.
import tasks
import server/scenarios { checkpoint, close, send_sigterm, wait, write_bytes }
import ./helpers { enter, hear, seat_couple, send, with_server }

test "a name has to be well formed and free, and is free again when its guest goes" with scenarios {
  with_server(() => {
    enter("Ann")
    expect send("other", "aNN").contains("Ann is here already.")
    for bad in ["", "two words", "abcdefghijklm", "\u{1b}[2J", "Zoë"] {
      expect send("other", bad) == "A name is 1 to 12 letters or digits. What's yours?\n"
    }

    expect send("other", " bob\r").contains("Come away in, Bob.")
    expect send("other", "who") == "Here tonight: Ann, Bob\n"
    close("Ann")
    enter("Ann")
  })
}

test "of the guests who ask for one name at once, just one gets it" with scenarios {
  with_server(() => {
    replies = simulate(only: [], () => tasks.map_index(3, i => send("client-{i}", "Ann")))
    expect replies.count(reply => reply.contains("Come away in")) == 1
  })
}

test "asking for a dancer's name and then hanging up doesn't disturb them" with scenarios {
  with_server(() => {
    seat_couple("Ann", "Bob")
    before = send("Bob", "hall\nwho")
    expect send("other", "Ann").contains("Ann is here already.")
    close("other")
    wait(100ms)
    expect send("Bob", "hall\nwho") == before
  })
}

test "a client has a minute to give a name, but a guest may just listen" with scenarios {
  with_server(() => {
    enter("Ann")
    _ = hear("nameless", "your name?")
    expect not write_bytes("nameless", "", 55s).is_closed()
    expect write_bytes("nameless", "", 10s).is_closed()
    wait(10m)
    expect send("Ann", "who").ends_with("Here tonight: Ann\n")
  })
}

test "a typo is forgiven, but quit ends the connection" with scenarios {
  with_server(() => {
    enter("Ann")
    expect send("Ann", "jion") == "I didn't catch that. Try help.\n"
    goodbye = write_bytes("Ann", "quit\n", 1s)
    expect goodbye.bytes() == "Haste ye back!\n" and goodbye.is_closed()
  })
}

test "a guest who stops reading is dropped, and the band plays on" with scenarios {
  with_server(() => {
    seat_couple("Ann", "Bob")
    _ = write_bytes("Ann", "help\n".repeat(2000), 0s)
    wait(2m)
    expect send("Bob", "who").ends_with("Here tonight: Bob\n")
    _ = hear("Bob", "NOW")
  })
}

test "a shutdown says goodbye to an idle guest, and doesn't wait for them" with scenarios {
  with_server(() => {
    enter("Ann")
    since = checkpoint()
    send_sigterm()
    expect since.exit_codes() == [0]
    expect checkpoint().at - since.at < 1000
    expect hear("Ann", "closing") == "The hall is closing. Haste ye back!\n"
  })
}
