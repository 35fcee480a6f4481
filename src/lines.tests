// Shows each couple as its two players, with `-` for a stand-in, and each set in brackets.
fn Lines.sketch(self) -> Text {
  var parts = List<Text>()
  for at, couple in @couples {
    pair = "{couple.lark else "-"}{couple.robin else "-"}"
    parts.push(match @neighbors_of(at) {
      none => pair
      some(other) => if other > at { "[{pair}" } else { "{pair}]" }
    })
  }

  parts.join(" ")
}

test "a couple travels the length of the hall, stands out once, and comes back" {
  var lines = Lines(), seen = List<Text>()
  lines.move_on(["A", "B"])
  for _ in 0..8 {
    seen.push(lines.sketch())
    lines.move_on([])
  }

  expect seen == [
    "[AB --] [-- --] [-- --] --",
    "[AB --] [-- --] [-- --]",  // The stand-ins that they passed at the head have gone home.
    "-- [AB --] [-- --] --",
    "[-- --] [AB --] [-- --]",
    "-- [-- --] [AB --] --",
    "[-- --] [-- --] [AB --]",
    "-- [-- --] [-- --] AB",
    "[-- --] [-- --] [-- AB]",
  ]
}

test "a lone newcomer partners a lone player who is at an end" {
  var lines = Lines()
  lines.move_on(["A"])
  while not lines.sketch().ends_with("A-") { lines.move_on([]) }
  lines.move_on(["B"])
  expect lines.sketch().ends_with("AB]")
}

test "a couple who sit and rejoin don't come in beside the neighbors that they just had" {
  var lines = Lines()
  lines.move_on(["A", "B"])
  while not lines.sketch().starts_with("[-- AB]") { lines.move_on([]) }
  lines.move_on(["C", "D"])
  expect lines.sketch() == "[CD AB] [-- --] [-- --] --"
  lines.stand_in_for("C")
  lines.stand_in_for("D")
  lines.move_on(["C", "D"])
  expect lines.sketch() == "AB [-- --] [-- --] [-- --] [-- CD]"
}

type Few = Int where 0 <= it <= 7

// Some players leave during one time through the tune, and some arrive.
data Round { departures: List<u8>, arrivals: Few }

// Returns the id of the couple that this player is dancing with.
fn Lines.neighbors_id(self, name: Str) -> Int? {
  @couples[try @neighbors_of((try @seat_of(name)).couple)].id
}

test "the lines keep their rules as players come and go" (rounds: List<Round>) {
  var lines = Lines(), present = List<Text>()
  for number, round in rounds + List.filled(12, Round { departures: [], arrivals: 0 }) {
    for pick in round.departures.first_items(3) {
      if not present.is_empty() { lines.stand_in_for(present.remove(Int(pick) % present.size)) }
    }

    before = copy lines
    newcomers = List.filled_by(round.arrivals, at => "P{number}.{at}")
    lines.move_on(newcomers)
    expect lines.players_in(0, lines.couples.size).sorted() == (present + newcomers).sorted()
    expect min_couples
      <= lines.couples.size
      <= min_couples + 2 * (present.size + newcomers.size) + 1

    for name in present {
      // This also says that nobody stands out twice running.
      expect lines.neighbors_id(name) != before.neighbors_id(name)
      was = before.seat_of(name) else panic("a player was missing")
      now = lines.seat_of(name) else panic("a player is missing")
      expect now.role == was.role and lines.couples[now.couple].id == before.couples[was.couple].id
    }

    for name in newcomers {
      expect lines.neighbors_id(name) is not none
      at = lines.seat_of(name)?.couple else panic("a newcomer is missing")
      is_new = lines.couples.map(couple => couple.id >= before.next_id)
      expect not is_new[..at].has(false) or not is_new[at + 1..].has(false)
    }

    present.extend(newcomers)
  }
}

// Each player, with each of the players in the other couple of their set.
fn Lines.meetings(self) -> Set<(Text, Text)> {
  var meetings = Set<(Text, Text)>()
  for at in 0..@couples.size {
    other = @neighbors_of(at) else continue
    for name in @players_in(at, at + 1) {
      for neighbor in @players_in(other, other + 1) { meetings.add((name, neighbor)) }
    }
  }

  meetings
}

type Regular = ann | bob | cat | dan | eve | fay
type Choice = join(Regular) | sit(Regular) | rejoin(Regular)

test "no two players are neighbors twice running, whoever sits and rejoins" (
  rounds: List<List<Choice>>,
) {
  var lines = Lines()
  for choices in rounds {
    met = lines.meetings()
    var waiting = List<Text>()
    for choice in choices {
      if choice is :sit(player) | :rejoin(player) {
        lines.stand_in_for(player.name)
        waiting.retain(name => name != player.name)
      }

      if choice is :join(player) | :rejoin(player) and lines.seat_of(player.name) is none {
        waiting.push_unique(player.name)
      }
    }

    lines.move_on(waiting)
    expect not lines.meetings().has_any(met)

    // Keeping them apart makes nobody wait, and splits no pair who asked one after the other.
    for name in waiting { expect lines.neighbors_id(name) is not none }
    for pair in waiting.chunks(2) {
      if pair is [lark, robin] {
        expect lines.seat_of(lark)?.couple == lines.seat_of(robin)?.couple
      }
    }

    players = lines.players_in(0, lines.couples.size)
    expect lines.couples.size <= min_couples + 2 * players.size + 1
  }
}
