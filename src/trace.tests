import ./figure { parse_figures }

// Returns who ends on each place: the top row from left to right, and then the bottom row.
fn ending(figures: Str) -> Text {
  frames = trace(parse_figures(figures))
  starting_spots.map(place => dancer_on(frames[frames.size - 1].spots, place).label).join(" ")
}

fn hands_on(figures: Str, beat: Int) -> List<Text> {
  trace(parse_figures(figures))[beat - 1].holds.map(hold => {
    Hold { first, second } = hold
    "{first.dancer.label} {first.side.name} + {second.dancer.label} {second.side.name}"
  })
}

test "each figure ends where a dancer would expect" {
  for figure in ["circle left", "wheel left", "partners turn", "larks swing", "firsts dosido"] {
    expect ending(figure) == "L1 R1 L2 R2"
  }

  expect ending("neighbors set") == "L1 R1 L2 R2"
  expect ending("circle left 1") == "L2 L1 R2 R1" and ending("wheel right 1") == "L2 L1 R2 R1"
  expect ending("circle right 1") == "R1 R2 L1 L2" and ending("wheel right 3") == "R1 R2 L1 L2"
  expect ending("circle left 2") == "R2 L2 R1 L1"
  expect ending("ones cross") == "R1 L1 L2 R2"
  expect ending("firsts cross") == "R2 R1 L2 L1"
  expect ending("ones cast") == "L2 R2 L1 R1" and ending("twos lead") == "L2 R2 L1 R1"
  expect ending("partners cross; neighbors cross left") == "R2 L2 R1 L1"
}

test "each figure takes the hands that a dancer would expect" {
  expect hands_on("circle right", 1) == [
    "L1 left + R1 right",
    "L1 right + L2 left",
    "R1 left + R2 right",
    "L2 right + R2 left",
  ]
  expect hands_on("wheel left", 1) == ["L1 left + R2 left", "R1 left + L2 left"]
  expect hands_on("robins turn", 1) == ["R1 right + R2 right"]
  expect hands_on("ones swing", 1) == ["L1 left + R1 right", "L1 right + R1 left"]
  expect hands_on("ones lead", 1) == ["L1 left + R1 right"]
  expect hands_on("twos lead", 1) == ["L2 right + R2 left"]
  expect hands_on("partners dosido", 1).is_empty()
}

test "hands are let go on a figure's last beat, or on the next figure's if they are kept" {
  expect hands_on("ones cross; twos cross", 4).is_empty()
  kept = "ones cross keep; twos cross left"
  expect hands_on(kept, 4) == ["L1 right + R1 right"]
  expect hands_on(kept, 7) == ["L1 right + R1 right", "L2 left + R2 left"]
  expect hands_on(kept, 8).is_empty()
  expect hands_on("ones cross keep; ones cross", 5) == ["L1 right + R1 right"]
}

test "any figures have a frame for each beat, and leave a dancer on each place" (
  figures: [Figure],
) {
  frames = trace(figures)
  expect frames.size == figures.sum(figure => figure.beats())
  if frames.last() is some(last) { expect starting_spots.all(place => last.spots.has(place)) }
}
