// Finds what would go wrong on the floor.
import ./figure { Dancer }
import ./trace { Frame, Hand, Hold, Spot }

// Two dancers can hold hands along a side of the set, but not from corner to corner.
const reach = 5

pub type Tangle = collision(Dancer, Dancer) | hand_holds_two(Hand) | out_of_reach(Hold)

spec fn joins(frame: Frame, a: Hand, b: Hand) -> Bool {
  any hold in frame.holds {
    (hold.first == a and hold.second == b) or (hold.first == b and hold.second == a)
  }
}

pub spec fn no_hand_holds_two(frame: Frame) -> Bool {
  every hand: Hand, a: Hand, b: Hand {
    if joins(frame, hand, a) and joins(frame, hand, b) { a == b }
  }
}

pub spec fn nobody_collides(frame: Frame) -> Bool {
  every i in 0..4 {
    every j in 0..i { frame.spots[i] != frame.spots[j] }
  }
}

pub fn find_tangle(frame: Frame) -> Tangle? {
  claim if result is none { no_hand_holds_two(frame) and nobody_collides(frame) }

  if shared_hand(frame) is some(hand) { return :hand_holds_two(hand) }
  if colliding_pair(frame) is some((a, b)) { return :collision(a, b) }
  stretched = try frame.holds.first_where(hold => {
    not is_in_reach(frame.spot(hold.first.dancer), frame.spot(hold.second.dancer))
  })

  :out_of_reach(stretched)
}

fn shared_hand(frame: Frame) -> Hand? {
  claim if result is none { no_hand_holds_two(frame) }

  for hold in frame.holds {
    others = frame.holds.filter(other => other != hold)
    if others.any(other => other.has_hand(hold.first)) { return hold.first }
    if others.any(other => other.has_hand(hold.second)) { return hold.second }
  }

  none
}

fn colliding_pair(frame: Frame) -> (Dancer, Dancer)? {
  claim (result is none) == nobody_collides(frame)

  for i in 0..4 {
    for j in 0..i {
      if frame.spots[i] == frame.spots[j] { return (Dancer.all[j], Dancer.all[i]) }
    }
  }

  none
}

fn is_in_reach(a: Spot, b: Spot) -> Bool {
  (a.x - b.x).pow(2) + (a.y - b.y).pow(2) <= reach * reach
}

pub fn Tangle.explain(self) -> Text {
  match self {
    :collision(a, b) => "{a.label} and {b.label} walk into each other"
    :hand_holds_two(hand) => "{hand.dancer.label}'s {hand.side.name} hand holds two others at once"
    :out_of_reach(hold) =>
      "{hold.first.dancer.label} and {hold.second.dancer.label} are too far apart to hold hands"
  }
}
