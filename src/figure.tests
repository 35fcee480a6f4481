test "a figure's notation reads back as that figure" (figure: Figure) {
  if figure.keeps_hands and not figure.step().takes_hands {
    expect parse_figure(figure.notation()) fails :no_hands_to_keep(_)
  } else {
    expect parse_figure(figure.notation()) == figure
  }
}

test "a turn is by the right and a circle goes all the way, unless they say otherwise" {
  figures = parse_figures(" Neighbours  TURN ;circle left; ones cross keep;")
  expect figures.map(figure => figure.notation())
    == ["neighbors turn right", "circle left 4", "ones cross right keep"]
  expect figures.map(figure => figure.bars()) == [4, 4, 2]
}

test "what isn't a figure is refused" {
  text = each("keep", "circle", "circle left 0", "circle left 5", "cats swing", "ones swing left")
  expect parse_figures("ones cast; {text}") fails :unknown(_)
}

test "pairs are mutual" {
  who = each(Who.all)
  dancer = each(Dancer.all)
  if mate(who, dancer) is some(other) { expect other != dancer and mate(who, other) == dancer }
}

expect Set.of(Step.all.map(step => step.key)).size == Step.all.size
expect guide.lines().all(line => line.size <= 80)
