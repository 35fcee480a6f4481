// Handles one connection: it asks for a name, and then passes commands in and news out.
import net
import shared_state
import tasks
import server/listener
import ./command { Reply, Session, max_name_size, parse_name }
import ./hall { Hall, Outbox, Shared, change_hall, exit_hall, news_for }

const max_guests = 500
const max_line_size = 1024
const batch_size = 16 << 10
const too_long_notice = "That line was too long."

pub const listener_options: listener.Options = listener.Options {
  max_connections: max_guests,
  files_per_connection: 0,
  memory_per_connection: 128 << 10,
  shutdown_timeout: 4s,
  limits: tasks.Limits { cpu: :per_slice(10s), memory: 8 << 20 },
}

// However the connection ends, even in a panic, its Visit is dropped, and that runs the cleanup.
unique type Visit { name: Text } cleanup exit_hall(name)

pub fn handle_connection(edit connection: listener.Connection) {
  // A connection only speaks for the guest that it let in.
  claim before Session.run(session, _) { Hall.enter(_, session.name) returned true }

  connection.send("Welcome to the Endless Ceilidh! What's your name?\n")
  visit = admit(edit connection)
  connection.send("Come away in, {visit.name}.\n{command.help}\n")
  connection.idle_timeout = forever  // A guest may only listen. TCP keepalive drops a dead one.

  var session = Session { name: visit.name }, reader = LineReader {}
  loop {
    connection.mark_idle()
    reply: Reply = match reader.next(edit connection, visit.name) {
      :line(bytes) => session.run(bytes.utf8_lossy())
      :too_long => :text(too_long_notice)
      :nothing => :nothing
    }

    // Whatever is in the outbox happened before the command ended, so it goes before the reply.
    if has_news(visit.name) {
      outbox = change_hall((hall, _) => hall.take_outbox(visit.name))
      send_news(edit connection, outbox)
      if outbox.is_last { return }
    }

    match reply {
      :text(text) => connection.send("{text}\n")
      :nothing => {}
      :goodbye => return connection.send("Haste ye back!\n")
    }
  }
}

type Input = line(List<u8>) | too_long | nothing
type LineReader { is_in_long_line: Bool = false }

// Waits for a guest's next line, or for news. An overlong line is reported once, and dropped a
// piece at a time, since `skip_line` would hold up their news until it ended.
fn LineReader.next(edit self, edit connection: listener.Connection, name: Str) -> Input {
  line = connection.read_line_or(
    max_line_size,
    news_for(name),
    () => has_news(name),
  ) catch :too_long {
    connection.skip(max_line_size)
    return if replace(edit @is_in_long_line, true) { :nothing } else { :too_long }
  }

  bytes = line else return :nothing
  if replace(edit @is_in_long_line, false) { :nothing } else { :line(bytes) }
}

fn has_news(name: Str) -> Bool { shared_state.read(Shared, hall => hall.has_news(name)) }

// A full outbox of talk is far larger than a connection's share of memory, so it goes in batches.
fn send_news(edit connection: listener.Connection, outbox: Outbox) {
  var batch = ""
  outbox.each_piece(piece => {
    if batch.size >= batch_size { connection.send(replace(edit batch, "")) }
    batch.add(piece)
  })

  connection.send(batch)
}

// Asks until the client gives a name that is well formed and free.
fn admit(edit connection: listener.Connection) -> Visit {
  loop {
    connection.mark_idle()
    line = connection.read_line(max_line_size)
    if parse_name(line) is some(name) {
      if change_hall((hall, _) => hall.enter(name)) { return Visit { name } }
      connection.send("{name} is here already. What else are you called?\n")
    } else {
      connection.send("A name is 1 to {max_name_size} letters or digits. What's yours?\n")
    }
  }
}

// The listener calls this whenever a connection ends, unless handle_connection returned normally.
pub fn send_goodbye(socket: net.Conn, reason: listener.EndReason) {
  match reason {
    :full => _ = Net.write(socket, "The hall is full. Try again later.\n")
    :draining => _ = Net.write(socket, "The hall is closing. Haste ye back!\n")
    :too_long => _ = Net.write(socket, "{too_long_notice}\n")
    :idle | :stopped(_) | :closed | :aborted => {}
  }
}
