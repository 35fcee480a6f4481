// Finds what would go wrong on the floor.
import ./figure { Dancer, mate }
import ./trace { Frame, Hand, Hold }

// Two dancers can hold hands along a side of the set, but not from corner to corner.
const reach = 5

pub type Tangle =
  | collision(Dancer, Dancer)
  | hand_holds_two(Hand)
  | out_of_reach(Hold)
  | held_in_dosido(Dancer)

spec fn joins(frame: Frame, a: Hand, b: Hand) -> Bool {
  any hold in frame.holds {
    (hold.first == a and hold.second == b) or (hold.first == b and hold.second == a)
  }
}

spec fn holds_two(frame: Frame, hand: Hand) -> Bool {
  any a: Hand, b: Hand { a != b and joins(frame, hand, a) and joins(frame, hand, b) }
}

spec fn no_hand_holds_two(frame: Frame) -> Bool {
  every hand: Hand { not holds_two(frame, hand) }
}

spec fn nobody_collides(frame: Frame) -> Bool {
  every i in 0..4 {
    every j in 0..i { frame.spots[i] != frame.spots[j] }
  }
}

// Joined hands belong to dancers who are at most 5 spots apart.
spec fn is_stretched(frame: Frame, hold: Hold) -> Bool {
  a = frame.spots[Int(hold.first.dancer)]
  b = frame.spots[Int(hold.second.dancer)]
  (a.x - b.x) * (a.x - b.x) + (a.y - b.y) * (a.y - b.y) > 25
}

spec fn is_held_in_dosido(frame: Frame, hold: Hold, dancer: Dancer) -> Bool {
  frame.move is some(:dosido(who))
    and mate(who, dancer) is not none
    and (hold.first.dancer == dancer or hold.second.dancer == dancer)
}

spec fn hinders_dosido(frame: Frame, hold: Hold) -> Bool {
  is_held_in_dosido(frame, hold, hold.first.dancer)
    or is_held_in_dosido(frame, hold, hold.second.dancer)
}

pub spec fn is_untangled(frame: Frame) -> Bool {
  no_hand_holds_two(frame)
    and nobody_collides(frame)
    and every hold in frame.holds { not is_stretched(frame, hold) }
    and every hold in frame.holds { not hinders_dosido(frame, hold) }
}

// The frame really has this tangle.
pub spec fn has_tangle(frame: Frame, tangle: Tangle) -> Bool {
  match tangle {
    :collision(a, b) => a != b and frame.spots[Int(a)] == frame.spots[Int(b)]
    :hand_holds_two(hand) => holds_two(frame, hand)
    :out_of_reach(hold) => frame.holds.has(hold) and is_stretched(frame, hold)
    :held_in_dosido(dancer) => any hold in frame.holds { is_held_in_dosido(frame, hold, dancer) }
  }
}

pub fn find_tangle(frame: Frame) -> Tangle? {
  claim (result is none) == is_untangled(frame)
  claim if result is some(tangle) { has_tangle(frame, tangle) }

  for hold in frame.holds {
    if dosido_dancer_of(frame, hold) is some(dancer) { return :held_in_dosido(dancer) }
  }

  if shared_hand(frame) is some(hand) { return :hand_holds_two(hand) }
  if colliding_pair(frame) is some((a, b)) { return :collision(a, b) }
  :out_of_reach(try frame.holds.first_where(hold => not is_in_reach(frame, hold)))
}

// Says whether these arms are part of any of the frame's tangles.
pub fn is_tangled(frame: Frame, hold: Hold) -> Bool {
  claim if frame.holds.has(hold) {
    result
      == (holds_two(frame, hold.first)
        or holds_two(frame, hold.second)
        or is_stretched(frame, hold)
        or hinders_dosido(frame, hold))
  }

  shared_hand_of(frame, hold) is not none
    or not is_in_reach(frame, hold)
    or dosido_dancer_of(frame, hold) is not none
}

// Returns a dancer in this hold who is dancing a dosido.
fn dosido_dancer_of(frame: Frame, hold: Hold) -> Dancer? {
  some(:dosido(who)) = frame.move else return none
  [hold.first.dancer, hold.second.dancer].first_where(dancer => mate(who, dancer) is not none)
}

fn shared_hand(frame: Frame) -> Hand? {
  claim if result is none { no_hand_holds_two(frame) }
  claim if result is some(hand) { holds_two(frame, hand) }

  for hold in frame.holds {
    if shared_hand_of(frame, hold) is some(hand) { return hand }
  }

  none
}

// Returns a hand of this hold that is in another one too.
fn shared_hand_of(frame: Frame, hold: Hold) -> Hand? {
  others = frame.holds.filter(other => other != hold)
  if others.any(other => other.has_hand(hold.first)) { return hold.first }
  if others.any(other => other.has_hand(hold.second)) { return hold.second }
  none
}

fn colliding_pair(frame: Frame) -> (Dancer, Dancer)? {
  claim (result is none) == nobody_collides(frame)
  claim if result is some((a, b)) { has_tangle(frame, :collision(a, b)) }

  for i in 0..4 {
    for j in 0..i {
      if frame.spots[i] == frame.spots[j] { return (Dancer.all[j], Dancer.all[i]) }
    }
  }

  none
}

fn is_in_reach(frame: Frame, hold: Hold) -> Bool {
  a = frame.spot(hold.first.dancer)
  b = frame.spot(hold.second.dancer)
  (a.x - b.x).pow(2) + (a.y - b.y).pow(2) <= reach * reach
}

pub fn Tangle.explain(self) -> Text {
  match self {
    :collision(a, b) => "{a.label} and {b.label} walk into each other"
    :hand_holds_two(hand) => "{hand.dancer.label}'s {hand.side.name} hand holds two others at once"
    :out_of_reach(hold) =>
      "{hold.first.dancer.label} and {hold.second.dancer.label} are too far apart to hold hands"
    :held_in_dosido(dancer) => "{dancer.label} has a kept hand, and a dosido needs free hands"
  }
}
