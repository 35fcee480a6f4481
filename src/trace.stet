// Traces where the four dancers of a set stand, and whose hands they hold, on every beat.
import ./figure { Dancer, Figure, Move, Side, Who, beats_per_bar, mate }

// A set dances on a patch of floor 7 spots square, so it can't run into the next set. Seen from
// above with the band at the top, x grows to the right and y grows down the hall.
pub const patch_radius = 3
pub type Coordinate = Int where -patch_radius <= it <= patch_radius
pub data Spot { x: Coordinate, y: Coordinate }

// Where each dancer is, in the order of `Dancer.all`.
pub type Spots = [Spot; 4]

// The four places. Every figure begins and ends with one dancer to each, in some order.
pub const top_lark = Spot { x: -2, y: -2 }
pub const top_robin = Spot { x: 2, y: -2 }
pub const bottom_lark = Spot { x: -2, y: 2 }
pub const bottom_robin = Spot { x: 2, y: 2 }
pub const starting_spots: Spots = [top_lark, top_robin, bottom_lark, bottom_robin]

pub data Hand { dancer: Dancer, side: Side }

// Two joined hands. The first belongs to the earlier dancer, so a hold is written in only one way.
pub data Hold { first: Hand, second: Hand } where Int(first.dancer) < Int(second.dancer)

pub fn Hold.has_hand(self, hand: Hand) -> Bool { @first == hand or @second == hand }

pub fn Hold.has_dancer(self, dancer: Dancer) -> Bool {
  @first.dancer == dancer or @second.dancer == dancer
}

// The set as it is at the end of one beat, and the move that the beat is part of.
pub data Frame { spots: Spots, holds: List<Hold> = [], move: Move? = none }

pub fn Frame.spot(self, dancer: Dancer) -> Spot { @spots[Int(dancer)] }

pub fn Frame.is_holding(self, dancer: Dancer) -> Bool {
  @holds.any(hold => hold.has_dancer(dancer))
}

// Each dancer's place, given a figure's last beat. One who has stayed in the middle to keep a hold
// has the place in their corner.
pub fn Frame.places(self) -> Spots {
  var places = @spots
  for dancer in Dancer.all {
    if @is_holding(dancer) { places[Int(dancer)] = @spot(dancer).corner() }
  }

  places
}

fn Spot.corner(self) -> Spot { Spot { x: 2 * @x.sign(), y: 2 * @y.sign() } }

// The spot in the middle of the set that is a step in from this place.
fn Spot.inner(self) -> Spot { Spot { x: @x / 2, y: @y / 2 } }

// This beat of a dance is in the figure that has this position.
pub spec fn is_in_figure(figures: [Figure], at: Int, beat: Int) -> Bool {
  figure = figures.get(at) else return false
  start = figures[..at].sum(each => each.bars()) * beats_per_bar
  start <= beat < start + figure.bars() * beats_per_bar
}

// Returns a frame for each beat of the figures. It does just what they say, tangled or not.
pub fn trace(figures: [Figure]) -> List<Frame> {
  claim result.size == figures.sum(figure => figure.bars()) * beats_per_bar
  claim every at, figure in figures {
    every beat, frame in result {
      if is_in_figure(figures, at, beat) { frame.move == figure.move }
    }
  }

  var frames = List<Frame>(), before = Frame { spots: starting_spots }
  for figure in figures {
    frames.append(trace_figure(figure, before))
    before = frames[frames.size - 1]
  }

  frames
}

// Hands that are still joined in `before` stay joined until this figure's last beat. On that beat
// the dancers let go of everything but what this figure keeps, and step back to places, unless
// they're keeping a hold from corner to corner.
fn trace_figure(figure: Figure, before: Frame) -> List<Frame> {
  claim result.size == figure.beats()
  claim every frame in result { frame.move == figure.move }

  start = before.places()
  own_holds = holds_of(figure.move, start)
  var all_holds = copy before.holds
  for hold in own_holds { all_holds.push_unique(hold) }

  var frames = List<Frame>()
  for beat in 1..=figure.beats() {
    progress = Progress { beat, beats: figure.beats() }
    var frame = Frame { spots: start, move: figure.move }
    for dancer in Dancer.all {
      frame.spots[Int(dancer)] = spot_during(figure.move, start, dancer, progress)
    }

    if not progress.is_done() {
      frame.holds = all_holds
    } else if figure.keeps_hands {
      frame.holds = own_holds
      frame.spots = spots_to_keep(own_holds, frame.spots)
    }

    frames.push(frame)
  }

  frames
}

// Where a figure that keeps these holds leaves the dancers. Opposite corners are out of reach, so a
// pair whose places are there stay in the middle.
fn spots_to_keep(holds: [Hold], places: Spots) -> Spots {
  var spots = places
  for hold in holds {
    (a, b) = (Int(hold.first.dancer), Int(hold.second.dancer))
    if places[a].x != places[b].x and places[a].y != places[b].y {
      spots[a] = places[a].inner()
      spots[b] = places[b].inner()
    }
  }

  spots
}

// How far through a figure the dancers are, counting from beat 1.
data Progress { beat: Int, beats: Int }

fn Progress.is_done(self) -> Bool { @beat == @beats }

fn Progress.share_of(self, whole: Int) -> Int { whole * @beat / @beats }

fn spot_during(move: Move, start: Spots, dancer: Dancer, progress: Progress) -> Spot {
  here = start[Int(dancer)]
  match move {
    :circle(side, places) => here.go_round(progress.share_of(4 * places) * -clockwise_by(side))
    :wheel(side, places) => {
      if progress.is_done() { return here.go_round(4 * places * clockwise_by(side)) }
      here.inner().go_round(progress.share_of(2 * places) * clockwise_by(side))
    }
    :cross(who, side) => orbit(start, dancer, who, clockwise_by(side), progress)
    :turn(who, side) => orbit(start, dancer, who, 2 * clockwise_by(side), progress)
    :swing(who) => orbit(start, dancer, who, 4, progress)
    :dosido(who) => orbit(start, dancer, who, 2, progress)
    :set(who) => {
      facing = start[Int(mate(who, dancer) else return here)]
      rightward = [1, 0, -1, 0][progress.beat - 1]
      Spot {
        x: here.x - rightward * (facing.y - here.y).sign(),
        y: here.y + rightward * (facing.x - here.x).sign(),
      }
    }
    :cast(who) => along_the_line(here, mate(who, dancer) is not none, progress)
    :lead(who) => along_the_line(here, mate(who, dancer) is none, progress)
  }
}

// Giving the right hand takes a dancer clockwise, which is 1. So does circling to the left.
fn clockwise_by(hand: Side) -> Int {
  if hand is :right { 1 } else { -1 }
}

// Moves round the square that this spot is on, about the origin. Negative steps go
// counterclockwise.
fn Spot.go_round(self, steps: Int) -> Spot {
  radius = max(@x.abs(), @y.abs())
  var x: Int = @x, y: Int = @y
  for _ in 0..steps.floor_mod(8 * radius) {
    if y == -radius and x < radius {
      x += 1
    } else if x == radius and y < radius {
      y += 1
    } else if y == radius and x > -radius {
      x -= 1
    } else {
      y -= 1
    }
  }

  Spot { x, y }
}

// A pair steps in, goes round the point between them, and steps out to places. A diagonal pair
// steps in to the sides of the set's middle, which has room for only one pair.
fn orbit(start: Spots, dancer: Dancer, who: Who, half_turns: Int, progress: Progress) -> Spot {
  here = start[Int(dancer)]
  there = start[Int(mate(who, dancer) else return here)]
  if progress.is_done() {
    return if half_turns % 2 == 0 { here } else { there }
  }

  arm = if here.x == there.x { Spot { x: 0, y: here.y / 2 } } else { Spot { x: here.x / 2, y: 0 } }
  offset = arm.go_round(4 * half_turns * (progress.beat - 1) / (progress.beats - 2))
  Spot { x: (here.x + there.x) / 2 + offset.x, y: (here.y + there.y) / 2 + offset.y }
}

// Goes to the other place in the same line, by the outside of the set or the inside.
fn along_the_line(here: Spot, is_outside: Bool, progress: Progress) -> Spot {
  y = here.y - progress.share_of(2 * here.y)
  if progress.is_done() { return Spot { x: here.x, y } }
  Spot { x: here.x.sign() * if is_outside { 3 } else { 1 }, y }
}

fn holds_of(move: Move, start: Spots) -> List<Hold> {
  var holds = List<Hold>()
  for dancer in Dancer.all {
    for side in Side.all {
      hand = Hand { dancer, side }
      other = hand_taken_by(hand, move, start) else continue
      if Int(dancer) < Int(other.dancer) { holds.push(Hold { first: hand, second: other }) }
    }
  }

  holds
}

fn hand_taken_by(hand: Hand, move: Move, start: Spots) -> Hand? {
  here = start[Int(hand.dancer)]
  match move {
    :circle(_, _) => {
      beside = dancer_on(start, here.go_round(4 * -clockwise_by(hand.side)))
      Hand { dancer: beside, side: opposite(hand.side) }
    }
    :wheel(side, _) if side == hand.side => Hand {
      dancer: dancer_on(start, here.go_round(8)),
      side,
    }
    :cross(who, side) | :turn(who, side) if side == hand.side => Hand {
      dancer: try mate(who, hand.dancer),
      side,
    }
    :swing(who) => Hand { dancer: try mate(who, hand.dancer), side: opposite(hand.side) }
    :lead(who) if hand.side == inside_hand(here) => {
      dancer = try mate(who, hand.dancer)
      Hand { dancer, side: inside_hand(start[Int(dancer)]) }
    }
    else => none
  }
}

fn opposite(side: Side) -> Side {
  if side is :left { :right } else { :left }
}

// The hand that is nearer the middle, for a dancer who faces along their line from this place.
fn inside_hand(place: Spot) -> Side {
  if place.x == place.y { :left } else { :right }
}

pub fn dancer_on(spots: Spots, place: Spot) -> Dancer {
  Dancer.all[spots.find(place) else panic("every figure ends with a dancer on each place")]
}
