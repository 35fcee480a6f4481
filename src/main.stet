// ceilidh --listen HOST:PORT [--tempo PERCENT]
//
// A Scottish social dance that never stops. README.md says how to play.

import cli
import net
import shared_state
import tasks
import server/listener
import ./command { Session }
import ./connection { handle_connection, listener_options, send_goodbye }
import ./floor { Floor }
import ./hall { Hall, Shared, Tempo, change_hall }

// The claims on Hall say what each of its methods may do. These say that no command goes round
// them, by playing a beat itself or by making a new hall.
claim never uses Hall.play_beat except [play]
claim never uses Floor.next_beat except [Hall.play_beat]
claim never uses Floor.start_again except [Hall.play_beat]
claim never uses Floor.new except [hall.new]

// Nor does anything go round the claims on Session.run, that a guest only acts for themselves.
claim never uses Hall.join except [Session.run]
claim never uses Hall.answer except [Session.run]
claim never uses Hall.sit except [Session.run, Hall.exit]
claim never uses Hall.ask except [Session.run]
claim never uses Hall.ask_anyone except [Session.run]
claim never uses Hall.say_yes except [Session.run]
claim never uses Hall.say_no except [Session.run]
claim never uses Hall.say except [Session.run]
claim never uses Hall.request except [Session.run]
claim never uses Floor.arrive except [Hall.join, Hall.ask, Hall.ask_anyone, Hall.say_yes]
claim never uses Floor.add_promise except [Hall.ask, Hall.ask_anyone, Hall.say_yes]
claim never uses Floor.depart except [Hall.sit]

// Nor does anything change the hall without a proof of what that does to the points.
claim never uses shared_state.change except [change_hall, hall.answer_call, hall.exit_hall]
claim never uses shared_state.change_with

data Options is cli.Cli {
  listen: net.Address,  // where players connect
  tempo: Tempo = 100,   // the band's speed, as a percentage of the usual
}

// The exit code is 2 for a bad option, and 1 for any other failure.
fn main() {
  Options { listen: address, tempo } = cli.read<Options>("ceilidh")
  with Shared = hall.new(tempo) {
    has_listened = listener.serve(
      address.host,
      address.port,
      listener_options,
      port => Console.line("listening on {address.line_with_port(port)}"),
      connection => handle_connection(edit connection),
      send_goodbye,
      background: play,
    )
    if not has_listened { tasks.quit(1) }
  }
}

// Each beat is timed from the one before, so after a stall the band doesn't rush to catch up.
fn play() {
  while tasks.sleep(shared_state.read(Shared, hall => hall.beat_length())) is :woke {
    change_hall((hall, tx) => hall.play_beat(edit tx, Clock.monotonic()))
  }
}
