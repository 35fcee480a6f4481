// These tests run the real main on a simulated network and clock, so a wait takes no time and a
// race can be repeated.
import tasks
import server/scenarios { checkpoint, close, send_sigterm, write_bytes }

fn with_server(scenario: fn()) {
  scenarios.run(main, settings: ["--listen", "127.0.0.1:8090"], scenario)
}

// Sends a line on the named connection, which stays open, and returns what arrives next.
fn send(connection: Str, line: Str) -> Text {
  write_bytes(connection, "{line}\n", 1s).bytes().utf8_lossy()
}

// Connects a guest. The connection has the guest's name.
fn enter(name: Str) { expect send(name, name).contains("Come away in, {name}.") }

test "a name has to be well formed and free, and is free again when its guest goes" with scenarios {
  with_server(() => {
    enter("Ann")
    expect send("other", "aNN").contains("Ann is here already.")
    for bad in ["", "two words", "abcdefghijklm", "\u{1b}[2J", "Zoë"] {
      expect send("other", bad) == "A name is 1 to 12 letters or digits. What's yours?\n"
    }

    expect send("other", " bob\r").contains("Come away in, Bob.")
    expect send("other", "who") == "Here tonight: Ann, Bob\n"
    close("Ann")
    enter("Ann")
  })
}

test "of the guests who ask for one name at once, just one gets it" with scenarios {
  with_server(() => {
    replies = simulate(only: [], () => tasks.map_index(3, i => send("client-{i}", "Ann")))
    expect replies.count(reply => reply.contains("Come away in")) == 1
  })
}

test "a typo is forgiven, but quit or an endless line ends the connection" with scenarios {
  with_server(() => {
    enter("Ann")
    expect send("Ann", "jion").starts_with("I didn't catch that.")
    goodbye = write_bytes("Ann", "quit\n", 1s)
    expect goodbye.bytes() == "Haste ye back!\n" and goodbye.is_closed()

    enter("Bob")
    refusal = write_bytes("Bob", "x".repeat(2000), 1s)
    expect refusal.bytes() == "That line was too long.\n" and refusal.is_closed()
  })
}

test "a shutdown doesn't wait for an idle guest" with scenarios {
  with_server(() => {
    enter("Ann")
    since = checkpoint()
    send_sigterm()
    expect since.exit_codes() == [0]
    expect checkpoint().at - since.at < 1000
  })
}
