fn drafted(notation: Str) -> Draft {
  var draft = begin("Ann", "march Test")
  add(edit draft, notation)
  draft
}

fn Draft.notation(self) -> Text { @figures.map(figure => figure.notation()).join("; ") }

test "a draft needs a tune and a title that is safe to show" {
  expect begin("Ann", "Reel  Màiri's Wedding")
    == Draft { title: "Màiri's Wedding", composer: "Ann", tune: :reel }
  expect begin("Ann", each("", "polka X")) fails :bad_tune
  words = each("jig", "jig a\u{1b}[2J", "jig a\rb", "jig a\u{202e}b", "jig a\u{9b}b")
  expect begin("Ann", words) fails :bad_title(40)
  expect begin("Ann", "jig {"x".repeat(41)}") fails :bad_title(40)
}

test "figures can be added, changed and dropped" {
  var draft = drafted("ones cast; twos swing; circle left")
  change(edit draft, "2 ones set; twos set")
  drop(edit draft, "1")
  drop(edit draft, "")
  expect draft.notation() == "ones set; twos set"
}

test "a mistake leaves the draft as it was" {
  var draft = drafted("circle left; circle right; ones cast; ones set")
  before = copy draft
  expect add(edit draft, "") fails :no_figure_given
  expect add(edit draft, each("twos set; jump", "twos set keep")) fails :bad_figure(_)
  expect add(edit draft, "twos set; twos set") fails :too_many_bars(18, :march)
  expect change(edit draft, each("0 ones set", "5 ones set")) fails :bad_figure_number(4)
  expect change(edit draft, "1") fails :no_figure_given
  expect change(edit draft, "4 ones cast; ones set") fails :too_many_bars(18, :march)
  expect drop(edit draft, "-1") fails :bad_figure_number(4)
  expect draft == before
}

test "the status says what is left to do" {
  expect status(drafted("circle left 1"))
    == "2 of 16 bars, ending L2 L1 over R2 R1.\nNo tangles so far."
  expect status(drafted("circle left; circle left; circle left; circle left"))
    .contains("nobody meets")
  expect status(drafted("circle left; circle left; circle left; ones lead")).contains("It works!")
}

test "a hold across the set is only a tangle once the pair go back to their corners" {
  expect status(drafted("wheel right keep"))
    == "4 of 16 bars, ending L1 R1 over L2 R2.\nNo tangles so far."
  expect status(drafted("firsts turn keep; seconds set"))
    .contains("tangle in bar 5: L1 and R2 are too far apart to hold hands")
}

test "a dance that ends on a hold across the set is judged by its places, and then its hands" {
  expect status(drafted("circle left; ones cast; partners swing; wheel right keep"))
    .starts_with("16 of 16 bars, ending L2 R2 over L1 R1.\nBut hands are still kept at the end")
  expect status(drafted("circle left; ones turn; partners swing; wheel right keep"))
    .contains("everyone ends where they began")
  expect status(drafted("circle left; ones cast; partners swing; wheel right 3 keep"))
    .contains("it has to end with L2 R2 at the top")
}

test "the chart shows each tangle, and says what it is" {
  draft = drafted("larks cross; partners swing; circle left keep; larks turn")
  lines = chart_of_draft(draft).lines()
  expect lines[0] == "+ start -------+  + after 1 -----+  + TANGLE in 2 -+  + after 3 -----+"
  expect lines.last_items(4) == [
    "  1. larks cross right",
    "  2. partners swing: L1 and L2 walk into each other",
    "  3. circle left 4 keep",
    "  4. larks turn right: L2's right hand holds two others at once",
  ]
  expect chart_of_figure(draft, "2").starts_with("+ bar 3.1 -----+  + bar 3.2 -----+  + bar 4.1")
}

test "a dosido with a kept hand is refused, and the chart marks the arms" {
  draft = drafted(
    each(
      "partners swing keep; partners dosido; circle left; ones cast",
      "circle left keep; firsts dosido; partners swing; ones cast",
    )
  )
  expect dance.accept(draft) fails :tangled(8, _)
  expect status(draft)
    .contains("tangle in bar 5: L1 has a kept hand, and a dosido needs free hands")
  expect chart_of_draft(draft).contains("TANGLE in 2") and chart_of_draft(draft).contains("!")
}

test "any draft can be charted, within 80 columns" (figures: [Figure]) {
  draft = Draft { ..begin("Ann", "reel Test"), figures: figures.first_items(8) }
  expect chart_of_draft(draft).lines().all(line => line.size <= 80)
  expect status(draft).starts_with("{draft.bars()} of 32 bars")
  if not figures.is_empty() { expect chart_of_figure(draft, "1").contains("bar 2.2") }
}
