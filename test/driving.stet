// What the scripts use to start the built server and talk to it.
import exec
import net
import settings

pub fn port() -> net.Port { settings.port("PORT") else panic("PORT isn't set") }

pub fn start_server() -> exec.Child {
  program = Env.get("PROGRAM") else panic("PROGRAM isn't set")
  command = exec.any_program(program, ["--listen", "127.0.0.1:{port()}", "--tempo", "300"])
  :started(server) = exec.start(command, exec.Start { output: :pipe, error: :inherit })
    else panic("the server didn't start")
  if Exec.stream(server, :output)?.next() is none { panic("the server didn't start") }
  server
}

// Reads until this text has arrived, and returns all that was read.
pub fn hear(client: net.Conn, text: Str) -> Text {
  var heard = ""
  while not heard.contains(text) {
    heard.add((client.next() else panic("the server hung up before it said {text}")).utf8_lossy())
  }

  heard
}

// Sends some lines, and returns all that was read by the time that `until` arrived.
pub fn exchange(client: net.Conn, lines: Str, until: Str) -> Text {
  client.add("{lines}\n".bytes)
  hear(client, until)
}
