test "a figure's notation reads back as that figure" (figure: Figure) {
  if figure.keeps_hands and not figure.step().takes_hands {
    expect parse_figure(figure.notation()) fails :no_hands_to_keep(_)
  } else {
    expect parse_figure(figure.notation()) == figure
  }
}

test "a turn is by the right and a circle goes all the way, unless they say otherwise" {
  figures = parse_figures(" Neighbours  TURN ;circle left; ones cross keep;")
  expect figures.map(figure => figure.notation())
    == ["neighbors turn right", "circle left 4", "ones cross right keep"]
  expect figures.map(figure => figure.bars()) == [4, 4, 2]
}

test "what isn't a figure is refused" {
  text = each("keep", "circle", "circle left 0", "circle left 5", "cats swing", "ones swing left")
  expect parse_figures("ones cast; {text}") fails :unknown(_)
}

test "pairs are mutual" {
  who = each(Who.all)
  dancer = each(Dancer.all)
  if mate(who, dancer) is some(other) { expect other != dancer and mate(who, other) == dancer }
}

expect Set.of(Step.all.map(step => step.key)).size == Step.all.size
expect guide.lines().all(line => line.size <= 80)

test "each figure takes the bars that the guide says" {
  short = "circle left 1; circle right 2; wheel left 1; wheel right 2; ones cross; ones set"
  long = "circle left 3; circle right 4; wheel left 3; wheel right 4; ones turn; ones swing; "
    + "ones dosido; ones cast; ones lead"
  for figure in parse_figures(short) { expect figure.bars() == 2 }
  for figure in parse_figures(long) { expect figure.bars() == 4 }
}

// Lists the pairs that a word names, each just once.
fn pairs_of(who: Who) -> Text {
  Dancer.all
    .filter_map(dancer => {
      other = try mate(who, dancer)
      if Int(dancer) < Int(other) { "{dancer.label}+{other.label}" } else { none }
    })
    .join(" ")
}

test pairs_of {
  :partners  => "L1+R1 L2+R2"
  :neighbors => "L1+L2 R1+R2"
  :ones      => "L1+R1"
  :twos      => "L2+R2"
  :larks     => "L1+L2"
  :robins    => "R1+R2"
  :firsts    => "L1+R2"
  :seconds   => "R1+L2"
}
