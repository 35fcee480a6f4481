test "an outbox that is never emptied stops growing" {
  var hall = Hall(100, Clock.monotonic())
  expect hall.enter("Ann")
  _ = hall.join("Ann")
  hall.play(5000)
  outbox = hall.take_outbox("Ann")
  expect outbox.is_last and outbox.text.size < room_for_news + 100
}

test "a guest is dropped by the first byte past 16 KB, not counting up to 40 KB of asks" {
  var hall = Hall(100, Clock.monotonic()), tx = Tx.for_test()
  expect hall.enter("Ann")
  (kilobytes_of_asks, room_left) =
    each((0, 16 << 10), (1, 16 << 10), (40, 16 << 10), (41, 15 << 10))
  for _ in 0..kilobytes_of_asks { hall.tell(edit tx, "Ann", "a".repeat(1023), is_ask: true) }

  is_over = each(false, true)
  hall.tell(edit tx, "Ann", "n".repeat(room_left + Int(is_over)))
  outbox = hall.take_outbox("Ann")
  expect outbox.is_last == is_over
  expect outbox.whole()
    .ends_with(if is_over { "You fell too far behind the band.\n" } else { "n\n" })
}

test "a guest whom the whole hall asks in turn isn't dropped, but endless asks can't pile up" {
  var hall = Hall(100, Clock.monotonic()), tx = Tx.for_test()
  expect hall.enter("Ann")
  askers = each(499, 5000)
  for number in 0..askers {
    name = number.zero_pad(12)
    expect hall.enter(name)
    _ = hall.ask(edit tx, name, "Ann", :lark, Clock.monotonic() + 1s * number)
    hall.exit(edit tx, name)
  }

  outbox = hall.take_outbox("Ann")
  expect outbox.is_last == (askers > 499)
  expect outbox.text.size < room_for_news + room_for_asks + 100
}

test "talk can't pile up, drop a guest or crowd out their other news" {
  var hall = Hall(100, Clock.monotonic()), tx = Tx.for_test()
  expect hall.enter("Ann") and hall.enter("Bob")
  words = "🎻".repeat(200)
  count = each(1000, 1001, 5000)
  for number in 0..count {
    _ = hall.say(edit tx, "Ann", words, Clock.monotonic() + 2s * number)
  }

  _ = hall.ask(edit tx, "Ann", "Bob", :lark, Clock.monotonic())

  outbox = hall.take_outbox("Bob")
  expect not outbox.is_last
  expect outbox.whole()
    == "Ann says: {words}\n".repeat(1000)
      + (if count > 1000 { "You've fallen behind, and missed some talk.\n" } else { "" })
      + "Ann asks you to dance. Type yes Ann or no Ann.\n"

  _ = hall.say(edit tx, "Ann", "Sorry", Clock.monotonic() + 2s * count)
  expect hall.take_outbox("Bob").whole() == "Ann says: Sorry\n"
}

test "talk and other news reach a guest in the order that they happened" (is_talk: List<Bool>) {
  var hall = Hall(100, Clock.monotonic()), tx = Tx.for_test(), expected = ""
  expect hall.enter("Ann") and hall.enter("Bob")
  for number, talks in is_talk.first_items(100) {
    if talks {
      _ = hall.say(edit tx, "Ann", "é{number}", Clock.monotonic() + 2s * number)
    } else {
      hall.tell(edit tx, "Bob", "é{number}")
    }

    expected.add(if talks { "Ann says: é{number}\n" } else { "é{number}\n" })
  }

  expect hall.has_news("Bob") == (expected != "") and not hall.has_news("Ann")
  expect hall.take_outbox("Bob").whole() == expected and not hall.has_news("Bob")
}
