import ./programme { Programme }

// Where a player stands in the whole hall. Couples stand 4 spots apart, the first of them at y = 0.
fn Floor.position_of(self, name: Str) -> (Int, Int)? {
  if @part_of(name) is :dancing(ones, dancer) {
    spot = @frame().spot(dancer)
    return (Int(spot.x), 4 * ones + 2 + spot.y)
  }

  seat = try @lines.seat_of(name)
  (if seat.role is :lark { -2 } else { 2 }, 4 * seat.couple)
}

fn Floor.finish_tune(edit self) {
  while not @is_on_last_beat() { @next_beat() }
}

fn Floor.change_lines(edit self) {
  @finish_tune()
  @start_again(@dance)
}

fn Floor.has_couple(self, lark: Str?, robin: Str?) -> Bool {
  @lines.couples.any(couple => couple.player(:lark) == lark and couple.player(:robin) == robin)
}

const names: List<Text> = ["A", "B", "C", "D", "E", "F", "G", "H", "I", "J", "K", "L", "M", "N"]

fn full_floor() -> Floor {
  var floor = Floor(Programme().playing)
  for name in names { _ = floor.arrive(name) }
  for _ in 0..20 { floor.change_lines() }
  floor
}

test "a player waits for the tune to start again, and can change their mind" {
  var floor = Floor(Programme().playing)
  expect floor.arrive("A") and not floor.arrive("A") and floor.arrive("B")
  floor.depart("B")
  floor.finish_tune()
  expect floor.part_of("A") == :waiting
  floor.start_again(floor.dance)
  expect floor.part_of("A") == :dancing(0, :lark_one) and floor.part_of("B") == :watching
  expect not floor.arrive("A")
}

test "each dance carries everyone to the very spot that they start the next one from" {
  var floor = full_floor(), programme = Programme()
  for _ in 0..10 {
    floor.finish_tune()
    ends = names.map(name => floor.position_of(name))
    programme.move_on()
    floor.start_again(programme.playing)
    expect names.map(name => floor.position_of(name)) == ends
  }
}

type Player = Int where 0 <= it < 14
type Event = beats(count: Player) | arrival(Player) | departure(Player)

test "arrivals and departures never move anyone else" (events: List<Event>) {
  // Nobody comes to or goes from the second floor.
  var floor = full_floor(), undisturbed = copy floor, gone = Set<Text>()
  for event in events {
    match event {
      :beats(count) => for _ in 0..count {
        if floor.is_on_last_beat() { break }
        floor.next_beat()
        undisturbed.next_beat()
      }
      :arrival(player) => _ = floor.arrive(names[player])
      :departure(player) => {
        floor.depart(names[player])
        gone.add(names[player])
      }
    }

    for name in names {
      expect floor.position_of(name)
        == if gone.has(name) { none } else { undisturbed.position_of(name) }
    }
  }
}

test "a promised pair come in together, wherever they are on the waiting list" {
  var floor = Floor(Programme().playing)
  for _ in 0..each(0..2) { floor.change_lines() }
  waiting = names[..each(4, 5)]
  for name in waiting { _ = floor.arrive(name) }
  var others = copy waiting
  lark = others.remove(each(0..4))
  robin = others.remove(each(0..3))
  floor.add_promise(Promise { lark, robin })
  expect floor.waiting == waiting

  floor.change_lines()
  expect floor.has_couple(lark, robin) and floor.has_couple(others[0], others[1])
  expect waiting.all(name => floor.part_of(name) is :dancing(_, _)) and floor.promises.is_empty()
}

test "a promised pair keep their places until the tune ends, and then come in at the foot" {
  var floor = full_floor()
  for _ in 0..each(0..2) { floor.change_lines() }
  robin = names[each(2..14)]
  before = copy floor.lines
  floor.add_promise(Promise { lark: "B", robin })
  floor.finish_tune()
  expect floor.lines == before

  floor.change_lines()
  foot = floor.lines.couples.size - 2
  expect floor.lines.players_in(foot, foot + 2) == ["B", robin]
  expect floor.part_of("B") == :dancing(foot, :lark_two)
  expect floor.part_of(robin) == :dancing(foot, :robin_two)
  expect floor.has_couple("A", none)
}

test "a departure calls a promise off, and the other keeps their turn" {
  var floor = Floor(Programme().playing)
  for name in names[..4] { _ = floor.arrive(name) }
  floor.add_promise(Promise { lark: "D", robin: "B" })
  floor.depart("D")
  expect floor.promises.is_empty() and floor.arrive("D")
  floor.change_lines()
  expect floor.has_couple("A", "B") and floor.has_couple("C", "D")
}
