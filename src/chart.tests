import ./figure { Figure, parse_figures }

fn panel(caption: Str, figures: Str, beat: Int) -> Panel {
  Panel { caption, frame: trace.trace(parse_figures(figures))[beat - 1] }
}

test "a chart shows dancers, arms and each kind of tangle" {
  panels = [
    panel("circle", "circle left", 1),
    panel("wheel", "wheel right", 2),
    panel("hands", "circle left keep; ones swing", 9),
    panel("crash", "larks cross; partners swing", 5),
    panel("reach", "wheel right 2 keep", 4),
  ]
  expect draw(panels).lines() == [
    `+ circle ------+  + wheel -------+  + hands -------+  + crash -------+`,
    `|              |  |              |  |              |  |              |`,
    `|  .   L1  .   |  |  .       .   |  |  . L1!!R1.   |  |  .       .   |`,
    `|    /   \     |  |    L2  L1    |  |    !    |    |  |              |`,
    `|  L2      R1  |  |      X       |  |   !     |    |  |    **--**    |`,
    `|    \   /     |  |    R2  R1    |  |   !      |   |  |              |`,
    `|  .   R2  .   |  |  .       .   |  |  L2------R2  |  |  .       .   |`,
    `|              |  |              |  |              |  |              |`,
    `+--------------+  +--------------+  +--------------+  +--------------+`,
    `+ reach -------+`,
    `|              |`,
    `|  R2      L2  |`,
    `|    !   /     |`,
    `|      !       |`,
    `|    /   !     |`,
    `|  R1      L1  |`,
    `|              |`,
    `+--------------+`,
  ]
}

test "every tangle on a beat is marked, and not just the first" {
  panels = [
    panel("hands", "partners turn keep; neighbors turn", 9),
    panel("reach", "wheel right keep", 8),
  ]
  expect draw(panels).lines()[2..7] == [
    `|  .       .   |  |  L1      R1  |`,
    `|  L1!!!!!!R1  |  |    !   !     |`,
    `|  !       !   |  |      !       |`,
    `|  L2!!!!!!R2  |  |    !   !     |`,
    `|  .       .   |  |  L2      R2  |`,
  ]
}

test "any frames can be drawn, within 80 columns" (figures: [Figure]) {
  panels = trace.trace(figures.first_items(4)).map(frame => Panel { caption: "bar 1", frame })
  expect draw(panels).lines().all(line => line.size <= 80)
}
