fn Hall.play(edit self, beats: Int) {
  var tx = Tx.for_test()
  for _ in 0..beats { @play_beat(edit tx, Clock.monotonic()) }
}

test "an outbox that is never emptied stops growing" {
  var hall = Hall(100, Clock.monotonic())
  expect hall.enter("Ann")
  _ = hall.join("Ann")
  hall.play(5000)
  outbox = hall.take_outbox("Ann")
  expect outbox.is_last and outbox.text.size < max_outbox_size + 100
}

test "the tempo scales the beat" { expect Hall(200, Clock.monotonic()).beat_length() == 350ms }

test "the scores show the leaders, and the viewer" {
  var hall = Hall(100, Clock.monotonic())
  for number in 10..25 { expect hall.enter("P{number}") }
  expect hall.describe_scores("P10").lines().size == 10
  expect hall.describe_scores("P22").lines().last() == " 13. P22          0 points, best run 0"
}
