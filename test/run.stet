// Fills the built server with as many dancers as it takes, on real sockets and a real clock. Tests
// of behavior, races and failures are in src/scenes/.
import exec
import net
import unix
import ./driving { exchange, hear }

const max_guests = 500

// The whole hall asks one guest, who hears ten of them. Then everyone leaves their partner for
// another.
fn check_promises(clients: [net.Conn]) {
  half = max_guests / 2
  _ = exchange(clients[half], "ask P0z as robin", "You've asked P0z to dance.")
  for client in clients[2..] { client.add("ask P0z as robin\nwho\n".bytes) }
  var refused = 0
  for client in clients[2..] {
    refused += hear(client, "Here tonight").count("P0z has had too many asks.")
  }

  heard = exchange(clients[0], "who", "Here tonight").count("asks you to dance")
  if heard != 10 or refused != max_guests - 12 {
    panic("the guest whom everyone asked heard {heard} asks, and {refused} were refused")
  }

  for lark in 0..half {
    robin = lark + half
    if lark > 0 {
      _ = exchange(clients[robin], "ask P{lark}z as robin", "You've asked")
    }

    _ = exchange(clients[lark], "yes P{robin}z", "will dance together")
  }

  for lark in 0..half {
    _ = hear(clients[lark + half], ")   L2 P{lark}z   R2 P{lark + half}z")
  }
}

// The whole hall says the longest words at once, and everyone hears the twenty that it has room
// for.
fn check_talk(clients: [net.Conn]) {
  words = "🎻".repeat(200)
  for client in clients { client.add("say {words}\n".bytes) }
  var refused = 0
  for client in clients {
    var heard = List<u8>()
    client.add("who\n".bytes)
    while heard.utf8_lossy().count(": {words}\n") < 20 or not heard.contains("Here tonight") {
      heard.append(client.next() else panic("a guest was dropped while the hall talked"))
    }

    refused += heard.utf8_lossy().count("The hall is too noisy.")
  }

  if refused != max_guests - 20 { panic("{refused} remarks were refused") }
}

fn main() {
  port = driving.port()
  server = driving.start_server()
  var clients = List<net.Conn>()
  for number in 0..max_guests {
    client = net.connect("127.0.0.1", port)
    _ = exchange(client, "P{number}z\njoin", "You'll come in")
    clients.push(client)
  }

  _ = hear(net.connect("127.0.0.1", port), "The hall is full.")
  for client in clients { _ = hear(client, "You're ") }
  chart = exchange(clients[0], "hall\nwho", "Here tonight").cut_text("Here tonight").0
  lines = chart.cut_text("~ the band ~").1 else panic("there's no chart of the hall")
  for number in 0..max_guests {
    if lines.count("P{number}z") != 1 { panic("player {number} doesn't have exactly one place") }
  }

  check_promises(clients)
  check_talk(clients)

  // This is the longest draft that there can be, and its chart is the largest.
  longest = "ones set; ".repeat(15) + "neighbors cross"
  _ = exchange(clients[1], "compose reel Long\nadd {longest}\nchart", " 16. neighbors cross")
  _ = exchange(clients[1], "submit", "Accepted!")
  for client in clients { _ = hear(client, "== \"Long\", a 32-bar reel by P1z ==") }

  // On Windows, :term is a kill.
  stopped = exec.stop(server, :term, 10s)
  if stopped is not :exited(0) and Process.system() is not :windows {
    panic("the server didn't stop cleanly")
  }
}
