// The state that all connections share. A change runs on a draft, so if it fails or panics, the
// hall stays as it was and the other connections carry on.
import shared_state { SharedState, Table, Visitor }

pub shared port Shared = SharedState<Hall>

type Guest {}

pub type Hall { guests: Table<Text, Guest> = Table() }

fn Hall.visit_tables(edit self, edit visitor: Visitor) { @guests.visit(edit visitor) }

pub fn new() -> SharedState<Hall> { shared_state.new(Hall {}, Hall.visit_tables) }

// Lets a guest in, unless someone here already has that name.
pub fn Hall.enter(edit self, name: Str) -> Bool {
  if @guests.has(name) { return false }
  @guests.put(name, Guest {})
  true
}

pub fn Hall.exit(edit self, name: Str) { @guests.remove(name) }

pub fn Hall.describe_guests(self) -> Text { "Here tonight: {@guests.keys().sorted().join(", ")}" }
