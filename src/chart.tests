import ./figure { Figure, Who, mate, parse_figures }
import ./tangle { find_tangle }
import ./trace { Hold }

fn panel(caption: Str, figures: Str, beat: Int) -> Panel {
  Panel { caption, frame: trace.trace(parse_figures(figures))[beat - 1] }
}

test "a chart shows dancers, arms and each kind of tangle" {
  panels = [
    panel("circle", "circle left", 1),
    panel("wheel", "wheel right", 2),
    panel("hands", "circle left keep; ones swing", 9),
    panel("crash", "larks cross; partners swing", 5),
    panel("reach", "wheel right 2 keep; partners set", 6),
  ]
  expect draw(panels).lines() == [
    `+ circle ------+  + wheel -------+  + hands -------+  + crash -------+`,
    `|              |  |              |  |              |  |              |`,
    `|  .   L1  .   |  |  .       .   |  |  . L1!!R1.   |  |  .       .   |`,
    `|    /   \     |  |    L2  L1    |  |    !    !    |  |              |`,
    `|  L2      R1  |  |      X       |  |   !     !    |  |    **--**    |`,
    `|    \   /     |  |    R2  R1    |  |   !      !   |  |              |`,
    `|  .   R2  .   |  |  .       .   |  |  L2------R2  |  |  .       .   |`,
    `|              |  |              |  |              |  |              |`,
    `+--------------+  +--------------+  +--------------+  +--------------+`,
    `+ reach -------+`,
    `|              |`,
    `|  R2      L2  |`,
    `|    !   !     |`,
    `|      !       |`,
    `|    !   !     |`,
    `|  R1      L1  |`,
    `|              |`,
    `+--------------+`,
  ]
}

test "every tangle on a beat is marked, and not just the first" {
  panels = [
    panel("hands", "partners turn keep; neighbors turn", 9),
    panel("reach", "wheel right keep; partners set", 10),
  ]
  expect draw(panels).lines()[2..7] == [
    `|  .       .   |  |  L1      R1  |`,
    `|  L1!!!!!!R1  |  |    !   !     |`,
    `|  !       !   |  |      !       |`,
    `|  L2!!!!!!R2  |  |    !   !     |`,
    `|  .       .   |  |  L2      R2  |`,
  ]
}

test "those who keep a hold across the set are drawn in the middle" {
  panels = [panel("wheel", "wheel right keep", 8), panel("cross", "firsts cross keep", 4)]
  expect draw(panels).lines()[2..7] == [
    `|  .       .   |  |  .       R1  |`,
    `|    L1  R1    |  |    R2        |`,
    `|      X       |  |      \       |`,
    `|    L2  R2    |  |        L1    |`,
    `|  .       .   |  |  L2      .   |`,
  ]
}

test "in a dosido, just the arms of those who are named are marked" {
  panels = [
    panel("all", "partners swing keep; partners dosido", 9),
    panel("ones", "partners swing keep; ones dosido", 9),
    panel("close", "ones turn keep; seconds dosido", 13),
  ]
  expect draw(panels).lines()[2..7] == [
    `|  . L1!!R1.   |  |  . L1!!R1.   |  |  L1!     .   |`,
    `|              |  |              |  |    R1        |`,
    `|              |  |              |  |              |`,
    `|              |  |              |  |        L2    |`,
    `|  . L2!!R2.   |  |  L2------R2  |  |  .       R2  |`,
  ]
}

// The rows and columns of the cells that are wanted.
fn cells_where(is_wanted: fn(Int, Int) -> Bool) -> Set<(Int, Int)> {
  var cells = Set<(Int, Int)>()
  for row in 0..rows {
    for column in 0..columns {
      if is_wanted(row, column) { cells.add((row, column)) }
    }
  }

  cells
}

// Where these arms are drawn when they're tangled, and are the only ones.
fn cells_of(frame: Frame, hold: Hold) -> Set<(Int, Int)> {
  bare = picture_of(Frame { spots: frame.spots })
  alone = picture_of(Frame { spots: frame.spots, holds: [hold], move: :dosido(:partners) })
  cells_where((row, column) => alone.cells[row][column] != bare.cells[row][column])
}

fn breaks_a_rule(frame: Frame, hold: Hold) -> Bool {
  hands = frame.holds.flat_map(each => [each.first, each.second])
  (a, b) = (frame.spot(hold.first.dancer), frame.spot(hold.second.dancer))
  hands.count(hand => hand == hold.first or hand == hold.second) > 2
    or (a.x - b.x).pow(2) + (a.y - b.y).pow(2) > 25
    or (frame.move is some(:dosido(who))
      and Dancer.all.any(dancer => hold.has_dancer(dancer) and mate(who, dancer) is not none))
}

test "a chart marks all the arms that break a rule, and no others" (figures: [Figure]) {
  for frame in trace.trace(figures.first_items(6)) {
    var tangled = Set<(Int, Int)>()
    for hold in frame.holds {
      if breaks_a_rule(frame, hold) { tangled.add_all(cells_of(frame, hold)) }
    }

    picture = picture_of(frame)
    expect cells_where((row, column) => picture.cells[row][column] == '!') == tangled

    // No tangle is hidden behind the dancers.
    drawing = draw([Panel { caption: "", frame }])
    expect (drawing.contains("!") or drawing.contains("**")) == (find_tangle(frame) is not none)
  }
}

test "each arm that is held in a dosido shows, on every beat and however short it is" {
  dosido = Figure { move: :dosido(each(Who.all)) }
  kept = Figure { move: :turn(each(Who.all), :right), keeps_hands: true }
  shuffle = each("", "ones cross", "larks cross", "circle left 1")
  for frame in trace.trace(parse_figures(shuffle) + [kept, dosido]).last_items(8) {
    picture = picture_of(frame)
    for hold in frame.holds.filter(hold => breaks_a_rule(frame, hold)) {
      if Set.of(frame.spots).size < 4 { continue }
      expect cells_of(frame, hold).any(((row, column)) => picture.cells[row][column] == '!')
    }
  }
}

test "any frames can be drawn, within 80 columns" (figures: [Figure]) {
  panels = trace.trace(figures.first_items(4)).map(frame => Panel { caption: "bar 1", frame })
  expect draw(panels).lines().all(line => line.size <= 80)
}
