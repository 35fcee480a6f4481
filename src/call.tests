import ./dance { Draft }

fn sample() -> Dance {
  notation = "ones turn keep; partners set; twos cross; twos cross; firsts set; ones cast"
  dance.accept(Draft {
    title: "",
    composer: "",
    tune: :march,
    figures: figure.parse_figures(notation),
  })
}

test "each figure is called and counted in, however short the one before it" {
  dance = sample()
  var said = List<Text>()
  for beat in -8..32 {
    if open_call(dance, beat) is some(call) { said.push("{beat}:{call.words(beat).trim()}") }
  }

  expect said.size == 6 * 4
  expect said[..12].join(" ")
    == "-3:>> ones turn right keep  [t] -2:2 -1:1 0:NOW "
      + "5:>> partners set  [v] 6:2 7:1 8:NOW 9:>> twos cross right  [x] 10:2 11:1 12:NOW"
}

test "a call wants a step only of those it names, and knows who has kept hands" {
  dance = sample()
  cues = [0, 8].map(beat => {
    call = open_call(dance, beat) else panic("a figure starts on this beat")
    Dancer.all.map(dancer => call.cue_for(dance, dancer))
  })

  expect cues[0] == [:step(:turn, false), :step(:turn, false), :stand_still, :stand_still]
  expect cues[1] == [:step(:set, true), :step(:set, true), :step(:set, false), :step(:set, false)]
}

test "on the beat means within a third of a beat" {
  times = [-601, -600, -201, -200, 200, 201, 600, 601]
  expect times.map(ms => judge(Duration.from_ms(ms), 600ms).name).join(" ")
    == "too_soon early early on_the_beat on_the_beat late late too_late"
}

test "a guest has one try at a call, unless it's far too soon" {
  var tally = Tally()
  tally.hear(:step(:cast, true))
  expect tally.answer(:swing, :too_soon) == "Wait for it!"
  expect tally.answer(:cast, :on_the_beat) == "On the beat! +4 hand in hand (score 4, 1 in a row)"
  expect tally.answer(:cast, :on_the_beat) == "There's no call for you to answer just now."
  expect not tally.close()

  tally.hear(:step(:cast, false))
  expect tally.answer(:swing, :early) == "Oops, it was cast."
  _ = tally.answer(:cast, :on_the_beat)
  expect (tally.points, tally.streak, tally.best_streak) == (4, 0, 1)
}

test "an answer that is too late ends the run, and is the guest's one try" {
  var tally = Tally { points: 9, streak: 3, best_streak: 3 }
  tally.hear(:step(:cast, true))
  expect tally.answer(:cast, :too_late) == "Too late."
  expect (tally.points, tally.streak) == (9, 0) and not tally.close()
}

test "a miss or a step out of turn ends a streak, but standing still or practicing doesn't" {
  var tally = Tally { points: 9, streak: 3, best_streak: 3 }
  tally.hear(:stand_still)
  expect not tally.close()
  tally.hear(:practice(:set))
  expect tally.answer(:set, :late) == "A bit late. (practice)"
  expect (tally.points, tally.streak) == (9, 3)

  if each(true, false) {
    tally.hear(:step(:set, false))
    expect tally.close()
  } else {
    tally.hear(:stand_still)
    expect tally.answer(:set, :on_the_beat) == "Oops, that one wasn't for you."
  }

  expect (tally.points, tally.streak) == (9, 0)
}
