// What the scenes share. A scene runs the real main on a simulated network and clock, so a wait
// takes no time and a race can be repeated.
import server/scenarios { close, write_bytes, write_bytes_until }
import ../main

pub const sound_march = "circle left; circle right; partners swing; ones cast"

pub fn with_server(scenario: fn()) {
  scenarios.run(main.main, settings: ["--listen", "127.0.0.1:8090"], scenario)
}

pub fn with_fastest_band(scenario: fn()) {
  scenarios.run(main.main, settings: ["--listen", "127.0.0.1:8090", "--tempo", "400"], scenario)
}

// Sends a line on the named connection, which stays open, and returns what arrives next.
pub fn send(connection: Str, line: Str) -> Text {
  write_bytes(connection, "{line}\n", 1s).bytes().utf8_lossy()
}

// Listens until this text arrives, which has to be within two minutes. Returns all that was heard.
pub fn hear(connection: Str, text: Str) -> Text {
  reply = write_bytes_until(connection, "", 2m, so_far => so_far.contains(text))
  heard = reply.bytes().utf8_lossy()
  expect heard.contains(text)
  heard
}

// Returns all that a guest has been told and has yet to hear.
pub fn catch_up(name: Str) -> Text { send(name, "who").cut_text("Here tonight").0 }

// Connects a guest. The connection has the guest's name.
pub fn enter(name: Str) { expect send(name, name).contains("Come away in, {name}.") }

pub fn enter_all(names: [Str]) {
  for name in names { enter(name) }
}

// Connects two guests, and brings them into the lines as partners. Returns once they've heard their
// first dance announced.
pub fn seat_couple(lark: Str, robin: Str) {
  for name in [lark, robin] {
    enter(name)
    _ = send(name, "join")
  }

  _ = hear(robin, "You're R")
  _ = hear(lark, "You're L")
}

// Waits for the lines to change, without hearing anything on a guest's behalf.
pub fn change_lines() {
  enter("Onlooker")
  _ = hear("Onlooker", "==")
  close("Onlooker")
}

// Returns the couples that `hall` shows, from the head down, as in "Ann - ones". A stand-in is `-`.
pub fn couples(viewer: Str) -> List<Text> {
  chart = send(viewer, "hall")
  rows = chart.cut_text("larks    robins").1 else panic("there's no chart of the hall")
  var found = List<Text>()
  for row in rows.lines() {
    words = row.words().map(word => if word.starts_with("(") { "-" } else { word })
    if words is [lark, `\/` | `/\` | "..", robin, note, ..] { found.push("{lark} {robin} {note}") }
  }

  found
}

// Gives a guest a draft that is ready to submit.
pub fn draft_march(name: Str, title: Str, figures: Str = sound_march) {
  expect send(name, "compose march {title}\nadd {figures}").contains("It works!")
}
