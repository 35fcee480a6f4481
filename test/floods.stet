// Floods one dancer with asks and talk while he reads nothing, and then has him send a huge line.
import net
import ./driving { exchange }

// A guest comes in, types these lines and goes home. Returns all that they were told.
fn visit(name: Str, lines: Str) -> Text {
  exchange(net.connect("127.0.0.1", driving.port()), "{name}\n{lines}quit", "Haste ye back!")
}

fn main() {
  server = driving.start_server()
  bob = net.connect("127.0.0.1", driving.port())
  _ = exchange(bob, "Bob\njoin", "You're L1")

  var asks = 0
  for number in 0..1000 {
    asks += visit("S{number}", "ask Bob\n").count("You've asked Bob")
  }

  if asks != 10 { panic("the first 1,000 strangers asked Bob {asks} times") }
  for number in 1000..16_000 { _ = visit("S{number}", "ask Bob\n") }

  replies = visit("Eve", "say {"a".repeat(200)}\n".repeat(3000))
  if replies.count("You say") != 5 or replies.count("You're talking too fast.") != 2995 {
    panic("Eve didn't make just 5 of her 3,000 remarks")
  }

  heard = exchange(bob, "{" ".repeat(50 << 20)}quit\nhall\nwho", "Here tonight")
  if heard.count("Eve says") != 5 { panic("Bob didn't hear just 5 remarks") }
  if heard.count("That line was too long.") != 1 { panic("Bob's line wasn't refused just once") }
  if not heard.contains("<- you") { panic("Bob lost his place") }
  _ = take server  // This kills it.
}
