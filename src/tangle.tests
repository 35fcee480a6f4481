import ./figure { Figure, parse_figures }
import ./trace

fn first_tangle(figures: Str) -> Text {
  tangles = trace.trace(parse_figures(figures)).filter_map(frame => find_tangle(frame))
  tangles.first()?.explain() else "none"
}

test "a kept hand can't be given to someone else" {
  expect first_tangle("partners turn keep; neighbors turn")
    == "L1's right hand holds two others at once"
  expect first_tangle("circle left keep; ones swing") == "L1's right hand holds two others at once"
  expect first_tangle("partners turn; neighbors turn") == "none"
  expect first_tangle("circle left keep; circle right") == "none"
  expect first_tangle("partners cross keep; partners set") == "none"
}

test "kept hands have to stay in reach" {
  expect first_tangle("ones turn keep; ones cast") == "L1 and R1 are too far apart to hold hands"
  expect first_tangle("wheel right keep; seconds turn")
    == "L1 and R2 are too far apart to hold hands"
}

test "a figure has to suit where the last one left the dancers" {
  expect first_tangle("partners swing") == "none" and first_tangle("firsts swing") == "none"
  expect first_tangle("larks cross; partners swing") == "L1 and L2 walk into each other"
  expect first_tangle("circle left 1; ones cast") == "L1 and R1 walk into each other"
  expect first_tangle("circle left 1; larks cast") == "none"
}

fn halfway(from: Frame, to: Frame, dancer: Dancer) -> (Int, Int) {
  (from.spot(dancer).x + to.spot(dancer).x, from.spot(dancer).y + to.spot(dancer).y)
}

// Tangles are only looked for on the beat, so one mustn't be able to hide between two beats.
test "untangled dancers never pass through each other" (first: Figure, second: Figure) {
  // Between them, these crossings reach each of the 24 ways to stand on the four places.
  shuffle = each("", "ones cross")
    + each("", "; larks cross", "; seconds cross")
    + each("", "; firsts cross", "; robins cross", "; twos cross")
  frames = trace.trace(parse_figures(shuffle) + [first, second])
  for at in 1..frames.size {
    if find_tangle(frames[at]) is not none { return }
    expect Set.of(Dancer.all.map(dancer => halfway(frames[at - 1], frames[at], dancer))).size == 4
  }
}
