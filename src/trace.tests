import ./figure { parse_figures }
import ./tangle { find_tangle }

// Returns who ends on each place: the top row from left to right, and then the bottom row.
fn ending(figures: Str) -> Text {
  frames = trace(parse_figures(figures))
  starting_spots.map(place => dancer_on(frames[frames.size - 1].spots, place).label).join(" ")
}

fn hands_on(figures: Str, beat: Int) -> List<Text> {
  trace(parse_figures(figures))[beat - 1].holds.map(hold => {
    Hold { first, second } = hold
    "{first.dancer.label} {first.side.name} + {second.dancer.label} {second.side.name}"
  })
}

test "each figure ends where a dancer would expect" {
  for figure in ["circle left", "wheel left", "partners turn", "larks swing", "firsts dosido"] {
    expect ending(figure) == "L1 R1 L2 R2"
  }

  expect ending("neighbors set") == "L1 R1 L2 R2"
  expect ending("circle left 1") == "L2 L1 R2 R1" and ending("wheel right 1") == "L2 L1 R2 R1"
  expect ending("circle right 1") == "R1 R2 L1 L2" and ending("wheel right 3") == "R1 R2 L1 L2"
  expect ending("circle left 2") == "R2 L2 R1 L1"
  expect ending("ones cross") == "R1 L1 L2 R2"
  expect ending("firsts cross") == "R2 R1 L2 L1"
  expect ending("ones cast") == "L2 R2 L1 R1" and ending("twos lead") == "L2 R2 L1 R1"
  expect ending("partners cross; neighbors cross left") == "R2 L2 R1 L1"
}

test "each figure takes the hands that a dancer would expect" {
  expect hands_on("circle right", 1) == [
    "L1 left + R1 right",
    "L1 right + L2 left",
    "R1 left + R2 right",
    "L2 right + R2 left",
  ]
  expect hands_on("wheel left", 1) == ["L1 left + R2 left", "R1 left + L2 left"]
  expect hands_on("robins turn", 1) == ["R1 right + R2 right"]
  expect hands_on("ones swing", 1) == ["L1 left + R1 right", "L1 right + R1 left"]
  expect hands_on("ones lead", 1) == ["L1 left + R1 right"]
  expect hands_on("twos lead", 1) == ["L2 right + R2 left"]
  expect hands_on("partners dosido", 1).is_empty()
}

test "hands are let go on a figure's last beat, or on the next figure's if they are kept" {
  expect hands_on("ones cross; twos cross", 4).is_empty()
  kept = "ones cross keep; twos cross left"
  expect hands_on(kept, 4) == ["L1 right + R1 right"]
  expect hands_on(kept, 7) == ["L1 right + R1 right", "L2 left + R2 left"]
  expect hands_on(kept, 8).is_empty()
  expect hands_on("ones cross keep; ones cross", 5) == ["L1 right + R1 right"]
}

test "keeping hands adds just those hands, through just the next figure" (figures: [Figure]) {
  frames = trace(figures)
  loose = trace(figures.map(figure => Figure { move: figure.move }))
  var start = 0, kept = Set<Hold>()
  for figure in figures {
    own = Set.of(loose[start].holds)
    last = start + figure.beats() - 1
    for beat in start..last { expect Set.of(frames[beat].holds) == own.union(kept) }
    kept = if figure.keeps_hands { own } else { Set() }
    expect Set.of(frames[last].holds) == kept
    start = last + 1
  }
}

test "keeping hands only moves a pair at opposite corners, to the middle for one beat" (
  figures: [Figure],
) {
  frames = trace(figures)
  var expected =
    trace(figures.map(figure => Figure { move: figure.move })).map(frame => frame.spots)
  var last = -1
  for figure in figures {
    last += figure.beats()
    places = expected[last]
    expect frames[last].places() == places
    for dancer in Dancer.all {
      Spot { x, y } = places[Int(dancer)]
      across = dancer_on(places, Spot { x: -x, y: -y })
      if frames[last].holds.any(hold => hold.has_dancer(dancer) and hold.has_dancer(across)) {
        expected[last][Int(dancer)] = Spot { x: x.sign(), y: y.sign() }
      }
    }
  }

  expect frames.map(frame => frame.spots) == expected
}

test "any figures have a frame for each beat, and leave a dancer on each place" (
  figures: [Figure],
) {
  frames = trace(figures)
  expect frames.size == figures.sum(figure => figure.beats())
  if frames.last() is some(last) { expect starting_spots.all(place => last.places().has(place)) }
}

// A figure's steps depend only on its move and on who stands on which place. There are few enough
// of those to try them all, so the tests below hold for every figure of every dance.
fn every_move() -> List<Move> {
  var moves = List<Move>()
  for side in Side.all {
    for places in 1..=4 { moves.append([:circle(side, places), :wheel(side, places)]) }
    for who in Who.all { moves.append([:cross(who, side), :turn(who, side)]) }
  }

  for who in Who.all {
    moves.append([:swing(who), :set(who), :dosido(who), :cast(who), :lead(who)])
  }

  moves
}

test "no move is left out of the list" (move: Move) { expect every_move().has(move) }

const clockwise: Spots = [top_lark, top_robin, bottom_robin, bottom_lark]

// Runs a check on the frames of each move, from each of the 24 ways to stand on the places. The
// first frame is the one before the move begins.
fn for_every_figure(check: fn(Figure, [Frame])) {
  for code in 0..256 {
    var spots = clockwise
    for at, unit in [1, 4, 16, 64] { spots[at] = clockwise[code / unit % 4] }
    if Set.of(spots).size < 4 { continue }
    for move in every_move() {
      figure = Figure { move }
      var frames: List<Frame> = [Frame { spots }]
      frames.append(trace_figure(figure, Frame { spots }))
      check(figure, frames)
    }
  }
}

// Where the composer's guide says that a move leaves a dancer.
fn end_by_the_guide(move: Move, start: Frame, dancer: Dancer) -> Spot {
  here = start.spot(dancer)
  corner = clockwise.find(here) else panic("the dancer isn't on a place")
  match move {
    :circle(:left, places) | :wheel(:right, places) => clockwise[(corner + places) % 4]
    :circle(:right, places) | :wheel(:left, places) => clockwise[(corner + 4 - places) % 4]
    :cross(who, _) => start.spot(mate(who, dancer) else dancer)
    :turn(_, _) | :swing(_) | :set(_) | :dosido(_) => here
    :cast(_) | :lead(_) => Spot { x: here.x, y: -here.y }
  }
}

test "every figure ends where the guide says, from any places" {
  for_every_figure(
    (figure, frames) => for dancer in Dancer.all {
      expect frames[figure.beats()].spot(dancer) == end_by_the_guide(figure.move, frames[0], dancer)
    }
  )
}

test "every figure takes the hands that the guide says, from just those who are called" {
  for_every_figure(
    (figure, frames) => for dancer in Dancer.all {
      hands = match figure.step() {
        :circle | :swing => 2
        :wheel | :cross | :turn | :lead => 1
        :set | :dosido | :cast => 0
      }

      for frame in frames[1..figure.beats()] {
        expect frame.holds.count(
          hold => dancer == hold.first.dancer or dancer == hold.second.dancer
        ) == if figure.is_danced_by(dancer) { hands } else { 0 }
      }
    }
  )
}

test "in every figure, just those who are called or make way move, and nobody leaps" {
  for_every_figure(
    (figure, frames) => for dancer in Dancer.all {
      path = frames.map(frame => frame.spot(dancer))
      expect path.any(spot => spot != path[0])
        == (figure.is_danced_by(dancer) or figure.step() is :cast | :lead)
      for at in 1..path.size {
        expect (path[at].x - path[at - 1].x).abs() <= 2 and (path[at].y - path[at - 1].y).abs() <= 2
      }
    }
  )
}

test "in no figure do dancers pass through each other without a collision on some beat" {
  for_every_figure((_, frames) => if frames.all(frame => Set.of(frame.spots).size == 4) {
    for at in 1..frames.size {
      (was, now) = (frames[at - 1].spots, frames[at].spots)
      expect Set.of([0, 1, 2, 3].map(i => (was[i].x + now[i].x, was[i].y + now[i].y))).size == 4
    }
  })
}

fn is_clear(frames: [Frame]) -> Bool { frames.all(frame => find_tangle(frame) is none) }

test "keeping hands adds no tangle to any figure, nor to a next one that joins them all again" {
  for_every_figure((figure, loose) => if figure.step().takes_hands {
    kept = trace_figure(Figure { ..figure, keeps_hands: true }, loose[0])
    expect is_clear(kept) == is_clear(loose)

    (held, free) = (kept[kept.size - 1], loose[loose.size - 1])
    for move in every_move() {
      joined = holds_of(move, free.spots)
      if held.holds.all(hold => joined.has(hold)) {
        next = Figure { move }
        expect is_clear(trace_figure(next, held)) == is_clear(trace_figure(next, free))
      }
    }
  })
}

test "after any figure, a dosido tangles at once just if one of its dancers has a kept hand" {
  for_every_figure((figure, loose) => {
    held = trace_figure(Figure { ..figure, keeps_hands: true }, loose[0])[figure.beats() - 1]
    holders = held.holds.flat_map(hold => [hold.first.dancer, hold.second.dancer])
    for who in Who.all {
      first_beat = trace_figure(Figure { move: :dosido(who) }, held)[0]
      message = find_tangle(first_beat)?.explain() else ""
      at_fault = holders.filter(dancer => mate(who, dancer) is not none)
      expect message.contains("a dosido needs free hands") == not at_fault.is_empty()
      expect at_fault.is_empty() or at_fault.any(dancer => message.starts_with(dancer.label))
    }
  })
}
