// Handles one connection: it asks for a name, and then passes commands in and news out.
import net
import shared_state
import tasks
import server/listener
import ./command { Reply, Session, max_name_size, parse_name }
import ./hall { Hall, Outbox, Shared, change_hall, exit_hall, news_for }

const max_guests = 500
const max_line_size = 1024
const batch_size = 16 << 10

pub const options: listener.Options = listener.Options {
  max_connections: max_guests,
  files_per_connection: 0,
  memory_per_connection: 128 << 10,
  shutdown_timeout: 4s,
  limits: tasks.Limits { cpu: :per_slice(10s), memory: 8 << 20 },
}

// However the connection ends, even in a panic, its Visit is dropped, and that runs the cleanup.
unique type Visit { name: Text } cleanup exit_hall(name)

pub fn handle_connection(edit connection: listener.Connection) {
  // A connection only speaks for the guest that it let in.
  claim before Session.run(session, _) { Hall.enter(_, session.name) returned true }

  connection.send("Welcome to the Endless Ceilidh! What's your name?\n")
  visit = admit(edit connection)
  connection.send("Come away in, {visit.name}.\n{command.help}\n")
  connection.idle_timeout = forever  // A guest may only listen. TCP keepalive drops a dead one.

  var session = Session { name: visit.name }
  loop {
    connection.mark_idle()
    line = connection.read_line_or(max_line_size, news_for(visit.name), () => has_news(visit.name))
    reply: Reply = if line is some(bytes) { session.run(bytes.utf8_lossy()) } else { :nothing }

    // Whatever is in the outbox happened before the command ended, so it goes before the reply.
    if has_news(visit.name) {
      outbox = change_hall((hall, _) => hall.take_outbox(visit.name))
      send_news(edit connection, outbox)
      if outbox.is_last { return }
    }

    match reply {
      :say(text) => connection.send("{text}\n")
      :nothing => {}
      :goodbye => return connection.send("Haste ye back!\n")
    }
  }
}

fn has_news(name: Str) -> Bool { shared_state.read(Shared, hall => hall.has_news(name)) }

// A full outbox of talk is far larger than a connection's share of memory, so it goes in batches.
fn send_news(edit connection: listener.Connection, outbox: Outbox) {
  var batch = ""
  outbox.each_piece(piece => {
    if batch.size >= batch_size { connection.send(replace(edit batch, "")) }
    batch.add(piece)
  })

  connection.send(batch)
}

// Asks until the client gives a name that is well formed and free.
fn admit(edit connection: listener.Connection) -> Visit {
  loop {
    connection.mark_idle()
    line = connection.read_line(max_line_size)
    if parse_name(line) is some(name) {
      if change_hall((hall, _) => hall.enter(name)) { return Visit { name } }
      connection.send("{name} is here already. What else are you called?\n")
    } else {
      connection.send("A name is 1 to {max_name_size} letters or digits. What's yours?\n")
    }
  }
}

// The listener calls this whenever a connection ends, unless handle_connection returned normally.
pub fn send_goodbye(socket: net.Conn, reason: listener.EndReason) {
  match reason {
    :full => _ = Net.write(socket, "The hall is full. Try again later.\n")
    :draining => _ = Net.write(socket, "The hall is closing. Haste ye back!\n")
    :too_long => _ = Net.write(socket, "That line was too long.\n")
    :idle | :stopped(_) | :closed | :aborted => {}
  }
}
