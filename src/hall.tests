// The tests of the hall's parts share this file's helpers.

type Player = ann | bob | cat | dan | eve

fn Outbox.whole(self) -> Text {
  var text = ""
  @each_piece(piece => text.add(piece))
  text
}

fn Hall.play(edit self, beats: Int) {
  var tx = Tx.for_test()
  for _ in 0..beats { @play_beat(edit tx, Clock.monotonic()) }
}

test "the tempo scales the beat" { expect Hall(200, Clock.monotonic()).beat_length() == 350ms }

test "on no beat of a tune does an arrival or a departure move the dance on" {
  var hall = Hall(100, Clock.monotonic()), tx = Tx.for_test()
  expect hall.enter("Ann") and hall.enter("Bob")
  _ = hall.join("Ann")
  _ = hall.join("Bob")
  hall.play(40 + each(0..40))
  before = (hall.floor.beat, view.set(hall.floor, "Bob").lines()[..9].join("\n"))
  expect hall.enter("Cat")
  _ = hall.join("Cat")
  hall.exit(edit tx, "Ann")
  expect (hall.floor.beat, view.set(hall.floor, "Bob").lines()[..9].join("\n")) == before
  expect hall.floor.part_of("Bob") == :dancing(0, :robin_one)
}
