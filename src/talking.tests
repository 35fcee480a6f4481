type Few = Int where 0 <= it <= 7

type Chat =
  | say(Player, times: Few)
  | everyone_says(times: Few)
  | hang_up(Player)
  | wait(seconds: Few)

type Chats = List<Chat> where it.size <= 40

test "a remark is refused just when the last ten seconds have had enough" (chats: Chats) {
  var now = Clock.monotonic(), tx = Tx.for_test()
  var hall = Hall(400, now), recent = List<(Player?, MonotonicTime)>()
  expect hall.enter("Listener") and Player.all.all(player => hall.enter(player.name))
  for chat in chats {
    var speakers = List<Player>()
    match chat {
      :say(player, times) => speakers = List.filled(times, player)
      :everyone_says(times) => speakers = Player.all.flat_map(player => List.filled(times, player))
      :hang_up(player) => {
        hall.exit(edit tx, player.name)
        expect hall.enter(player.name)
        recent = recent.map(((who, at)) => (if who == player { none } else { who }, at))
      }
      :wait(seconds) => now += 1s * seconds
    }

    recent.retain(((_, at)) => now - at < 10s)
    for player in speakers {
      var heard = ""
      if recent.count(((who, _)) => who == player) >= 5 {
        expect hall.say(edit tx, player.name, "Hi", now) fails :too_fast
      } else if recent.size >= 20 {
        expect hall.say(edit tx, player.name, "Hi", now) fails :too_noisy
      } else {
        expect hall.say(edit tx, player.name, "Hi", now) == "You say: Hi"
        recent.push((player, now))
        heard = "{player.name} says: Hi\n"
      }

      expect hall.take_outbox("Listener").whole() == heard
    }
  }
}
