import ./figure { parse_figures }

fn march(figures: Str) -> Draft {
  Draft { title: "Test", composer: "Ann", tune: :march, figures: parse_figures(figures) }
}

const twelve_bars = "circle left; circle right; partners swing"

test "a dance that fills the tune and changes the couples over is accepted" {
  ending =
    each("ones cast", "twos lead", "circle left 2; partners cross", "ones set; neighbors cross")
  expect accept(march("{twelve_bars}; {ending}")).frames.size == 32
}

test "a dance has to fill its tune exactly" {
  expect accept(march("")) fails :wrong_length(0, :march)
  expect accept(march("{twelve_bars}; neighbors cross")) fails :wrong_length(14, :march)
  expect accept(march("{twelve_bars}; ones cast; ones set")) fails :wrong_length(18, :march)
  expect accept(Draft { ..march("{twelve_bars}; ones cast"), tune: :reel }) fails :wrong_length(
    16,
    :reel,
  )
}

test "a dance has to leave each couple in the other's place, with free hands" {
  expect accept(march("{twelve_bars}; partners turn")) fails :no_progress
  expect accept(march("{twelve_bars}; circle left 2; ones set")) fails :out_of_place
  expect accept(march("{twelve_bars}; larks cross; ones set")) fails :out_of_place
  expect accept(march("{twelve_bars}; ones lead keep")) fails :still_holding
}

test "a tangle is refused, with its bar" {
  draft = march("circle left; circle right keep; partners swing; ones cast")
  expect accept(draft) fails :tangled(16, :hand_holds_two(_))
  expect find_flaw(draft, trace.trace(draft.figures))?.explain()
    == "there's a tangle in bar 9: L1's right hand holds two others at once"
}

test "a hold across the set can be kept into a figure that joins those hands again" {
  figures = each(
    "wheel right keep; wheel right; partners swing; ones cast",
    "firsts turn keep; firsts turn; circle left; ones cast",
    "firsts turn keep; wheel right; circle left; ones cast",
  )
  expect accept(march(figures)) succeeds
}

test "those who aren't named for a dosido may hold on, and anyone may pass under an arch" {
  opening = each("ones turn keep; twos dosido", "partners turn keep; neighbors turn left")
  expect accept(march("{opening}; circle left; ones cast")) succeeds
}
