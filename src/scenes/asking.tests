// Asks and promises, and then the limit on asks.
import tasks
import server/scenarios { close, wait }
import ./helpers {
  catch_up, change_lines, couples, enter, enter_all, hear, seat_couple, send, with_fastest_band,
  with_server,
}

test "a guest who is turned down can't ask again until the lines change" with scenarios {
  with_server(() => {
    enter_all(["Ann", "Bob"])
    expect send("Ann", "ask Bob") == "You've asked Bob to dance.\n"
    expect hear("Bob", "Ann") == "Ann asks you to dance. Type yes Ann or no Ann.\n"
    expect send("Bob", "no Ann") == "You turn Ann down.\n"
    expect hear("Ann", "Bob") == "Bob says no, thank you.\n"
    expect send("Ann", "ask Bob") == "You've asked Bob already this time through.\n"
    expect send("Bob", "no Ann") == "Ann hasn't asked you.\n"

    _ = hear("Ann", "==")
    expect send("Ann", "ask Bob") == "You've asked Bob to dance.\n"
    expect catch_up("Bob").count("Ann asks you") == 1
  })
}

test "an ask lapses as the lines change for the second time" with scenarios {
  with_server(() => {
    enter_all(["Ann", "Bob", "Cat", "Dan"])
    _ = send("Ann", "ask Bob")
    _ = send("Cat", "ask Dan")
    change_lines()
    expect send("Bob", "yes Ann").contains("Ann and Bob will dance together next time.\n")
    expect not catch_up("Cat").contains("lapsed")
    change_lines()
    expect catch_up("Cat").starts_with("Your ask has lapsed.\n==")
    expect send("Dan", each("yes Cat", "no Cat")).ends_with("==\nCat hasn't asked you.\n")
  })
}

test "an ask ends when either guest goes home, and a new guest inherits none of it" with scenarios {
  with_server(() => {
    enter_all(["Ann", "Bob"])
    _ = send("Ann", "ask Bob")
    close("Bob")
    expect hear("Ann", "ask") == "Your ask has lapsed.\n"
    enter("Bob")
    expect send("Bob", "no Ann") == "Ann hasn't asked you.\n"
    expect send("Ann", "ask Bob") == "You've asked Bob to dance.\n"

    close("Ann")
    enter("Ann")
    expect send("Bob", "no Ann").ends_with("Ann hasn't asked you.\n")
    expect send("Ann", "ask Bob") == "You've asked Bob to dance.\n"
  })
}

test "a refused ask leaves the one before it standing" with scenarios {
  with_server(() => {
    enter_all(["Ann", "Bob"])
    _ = send("Ann", "ask Bob")
    expect send("Ann", "ask zed") == "Zed isn't here.\n"
    expect send("Ann", "ask Ann") == "You can't partner yourself.\n"
    expect send("Ann", "ask Bob as piper") == "Type ask NAME, ask NAME as robin, or just ask.\n"
    expect send("Ann", "yes") == "Type yes NAME, to dance with someone who has asked you.\n"
    expect send("Ann", "no way Bob") == "Type no NAME, to turn down someone who has asked you.\n"
    expect send("Bob", "yes Ann").contains("Ann and Bob will dance together next time.\n")
  })
}

test "a promised pair come in as a couple, and other newcomers pair up" with scenarios {
  with_server(() => {
    for name in ["Ann", "Cat", "Bob", "Dan"] {
      enter(name)
      _ = send(name, "join")
    }

    _ = send("Ann", "ask bOB as robin")
    expect send("Bob", "yes ann").ends_with("Bob and Ann will dance together next time.\n")
    expect catch_up("Ann") == "Bob and Ann will dance together next time.\n"
    expect send("Dan", "hall")
      .ends_with("Waiting to come in: Ann, Cat, Bob, Dan\nPromised: Bob and Ann\n")

    change_lines()
    expect couples("Dan").filter(row => not row.contains("-")) == ["Cat Dan ones", "Bob Ann twos"]
    expect send("Dan", "hall").ends_with("twos\n")
  })
}

test "a promised pair finish the dance where they are, and then leave their partners"
    with scenarios {
  with_server(() => {
    seat_couple("Ann", "Cat")
    seat_couple("Bob", "Dan")
    _ = catch_up("Ann")
    _ = hear("Ann", "NOW")
    before = couples("Dan")
    _ = send("Ann", "ask Bob")
    expect send("Bob", "yes Ann").ends_with("Ann and Bob will dance together next time.\n")
    expect couples("Dan") == before

    call = hear("Ann", "NOW")
    key = call.cut('[').1 else panic("there was no call")
    expect send("Ann", key[..1]).contains("1 in a row")
    scores = send("Ann", "scores")
    change_lines()
    expect send("Ann", "scores").ends_with(scores)
    (cat, dan) = (catch_up("Cat"), catch_up("Dan"))
    expect cat.contains("Ann has gone to dance with Bob.\n==")
    expect dan.contains("Bob has gone to dance with Ann.\n==")
    for heard in [cat, dan] { expect heard.ends_with("Type ask to find a partner.\n") }

    after = couples("Dan")
    expect after.last_items(2) == ["- - ones", "Ann Bob twos"]
    expect after.any(row => row.starts_with("- Cat")) and after.any(row => row.starts_with("- Dan"))
  })
}

test "an open ask is taken up by the next guest who asks, unless they're partners" with scenarios {
  with_server(() => {
    seat_couple("Ann", "Cat")
    enter("Bob")
    for name in ["Ann", "Cat"] {
      expect send(name, "ask").ends_with("You're looking for a partner.\n")
    }

    expect send("Cat", "yes Ann") == "You're partners already.\n"
    expect send("Bob", "no Ann") == "Ann hasn't asked you.\n"
    expect send("Bob", each("ask", "yes Ann", "ask Ann"))
      .starts_with("Ann and Bob will dance together next time.\n")
    expect send("Bob", "hall").lines().last_items(3)
      == ["Waiting to come in: Bob", "Promised: Ann and Bob", "Looking for a partner: Cat"]
    _ = hear("Bob", "NOW")
    expect send("Bob", "o") == "On the beat! (practice)\n"
  })
}

test "asking someone who has asked you is a yes, and other asks of you lapse" with scenarios {
  with_server(() => {
    enter_all(["Ann", "Bob", "Cat"])
    for name in ["Ann", "Cat"] { _ = send(name, "ask Bob") }
    expect not send("Bob", "hall").contains("Waiting")

    // Both were sitting, so both join.
    for heard in [send("Bob", "ask Cat"), catch_up("Cat")] {
      expect heard.starts_with("Cat and Bob will dance together next time.\nYou'll come in")
    }

    expect catch_up("Ann") == "Your ask has lapsed.\n"
    expect send("Bob", "yes Ann") == "Ann hasn't asked you.\n"
    expect send("Bob", "ask Ann") == "You're promised already.\n"
    expect send("Ann", "ask Bob") == "Bob is promised already.\n"
    change_lines()
    expect send("Ann", "sit").ends_with("You're sitting already.\n")
  })
}

test "a promise is off when one of the two hangs up, and the other keeps their place"
    with scenarios {
  with_server(() => {
    seat_couple("Ann", "Cat")
    enter("Bob")
    _ = send("Ann", "ask Bob")
    expect send("Bob", "yes Ann").contains("will dance together")
    close("Bob")
    _ = hear("Ann", "Bob can't dance with you after all.\n")
    enter("Bob")
    expect send("Bob", "yes Ann") == "Ann hasn't asked you.\n"

    change_lines()
    expect not catch_up("Cat").contains("has gone")
    expect couples("Cat").filter(row => not row.starts_with("- -")) == ["Ann Cat ones"]
  })
}

test "of the guests who say yes to one ask at once, just one is promised" with scenarios {
  with_server(() => {
    enter_all(["Ann", "Bob", "Cat", "Dan"])
    _ = send("Ann", "ask")
    lines = [("Bob", "yes Ann"), ("Cat", "ask Ann"), ("Dan", "ask")]
    replies = simulate(only: [], () => tasks.map(lines, ((name, line)) => send(name, line)))
    expect replies.count(reply => reply.contains("will dance together")) == 1
    expect catch_up("Ann").count("will dance together") == 1
    expect send("Ann", "hall").count("Promised") == 1
  })
}

test "two guests who ask each other at once make one promise" with scenarios {
  with_server(() => {
    enter_all(["Ann", "Bob"])
    lines = [("Ann", "ask Bob"), ("Bob", "ask Ann")]
    _ = simulate(only: [], () => tasks.map(lines, ((name, line)) => send(name, line)))
    expect send("Ann", "hall").count("Promised") == 1
  })
}

const too_many_asks = "Bob has had too many asks. Try again in a moment.\n"

fn ask_bob_and_go(number: Int) -> Text {
  reply = send("S{number}", "S{number}\nask Bob\nquit")
  close("S{number}")
  reply
}

test "a dancer who is slow to read keeps their place through a flood of asks" with scenarios {
  with_server(() => {
    seat_couple("Ann", "Bob")
    var replies = List<Text>()
    for number in 0..10 { replies.push(ask_bob_and_go(number)) }
    replies.extend(tasks.map(List.filled_by(990, at => at + 10), max_tasks: 50, ask_bob_and_go))

    expect replies[..10].all(reply => reply.contains("You've asked Bob to dance.\n"))
    expect replies[10..].all(reply => reply.contains(too_many_asks))
    wait(2m)  // Bob reads nothing at all in this time.
    expect catch_up("Bob").count("asks you to dance") == 10
    expect couples("Bob").any(row => row.starts_with("Ann Bob"))
  })
}

test "the limit on asks goes by the clock, and not by the band" with scenarios {
  with_fastest_band(() => {
    enter("Bob")
    for number in 0..10 { _ = ask_bob_and_go(number) }
    wait(9500ms)  // The lines change in this time.
    expect ask_bob_and_go(10).contains(too_many_asks)
    wait(700ms)
    expect ask_bob_and_go(11).contains("You've asked Bob to dance.\n")
  })
}

test "too many asks is the last refusal, changes nothing, and never stops a yes" with scenarios {
  with_server(() => {
    enter_all(["Bob", "Cat", "Dan"])
    _ = send("Cat", "ask Dan")
    for number in 0..10 {
      expect send("G{number}", "G{number}\nask Bob").ends_with("You've asked Bob to dance.\n")
    }

    expect send("G0", "ask Bob") == "You've asked Bob already this time through.\n"
    expect send("Cat", "ask Bob") == too_many_asks
    expect send("Dan", "no Cat").ends_with("You turn Cat down.\n")
    expect send("Bob", "ask Cat").ends_with("You've asked Cat to dance.\n")
    expect send("Cat", "ask Bob").contains("Bob and Cat will dance together next time.\n")
  })
}
