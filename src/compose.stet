// A composer's desk. A draft may be tangled or short, so that its chart can show what's wrong, but
// it never runs past the end of its tune.
import ./chart { Panel }
import ./dance { Draft, Tune, find_flaw }
import ./figure { Figure, beats_per_bar }
import ./printable { is_printable }
import ./refusal { Refusal }
import ./tangle { find_tangle }
import ./trace { Frame }

const max_title_length = 40

// Starts a draft from words such as "reel Mairi's Wedding".
pub fn begin(composer: Str, words: Str) -> Draft {
  (tune_name, rest) = words.cut(' ')
  tune = Tune.from_name(tune_name.lower_ascii()) else fail Refusal.bad_tune
  title = (rest else "").trim()
  if not is_printable(title, max_title_length) { fail Refusal.bad_title(max_title_length) }

  Draft { title, composer, tune }
}

pub fn add(edit draft: Draft, notation: Str) {
  rewrite(edit draft, draft.figures + read_figures(notation))
}

// Replaces one figure, given words such as "3 ones set; twos set".
pub fn change(edit draft: Draft, words: Str) {
  (number, notation) = words.cut(' ')
  at = figure_index(draft, number)
  figures = copy draft.figures[..at] + read_figures(notation else "") + draft.figures[at + 1..]
  rewrite(edit draft, figures)
}

// Removes the figure with this number, or the last one if there's no number.
pub fn drop(edit draft: Draft, number: Str) {
  at = figure_index(draft, if number.is_empty() { "{draft.figures.size}" } else { number })
  _ = draft.figures.remove(at)
}

fn rewrite(edit draft: Draft, take figures: List<Figure>) {
  revised = Draft { ..draft, figures }
  if revised.bars() > draft.tune.bars { fail Refusal.too_many_bars(revised.bars(), draft.tune) }

  draft = revised
}

fn read_figures(notation: Str) -> List<Figure> {
  figures = figure.parse_figures(notation) catch bad { fail Refusal.bad_figure(bad) }
  if figures.is_empty() { fail Refusal.no_figure_given }
  figures
}

fn figure_index(draft: Draft, number: Str) -> Int {
  if draft.figures.is_empty() { fail Refusal.draft_is_empty }
  if number.to_int() is some(n) and 1 <= n <= draft.figures.size { return n - 1 }
  fail Refusal.bad_figure_number(draft.figures.size)
}

// Says how much of the tune is filled, where that leaves the dancers, and what to do next.
pub fn status(draft: Draft) -> Text {
  frames = trace.trace(draft.figures)
  advice = match find_flaw(draft, frames) {
    none => "It works! Type submit to have it danced."
    some(:wrong_length(_, _)) => "No tangles so far."
    some(flaw) => "But {flaw.explain()}.\nType chart to see."
  }

  end = frames.last()?.places() else trace.starting_spots
  standing = trace.starting_spots.map(place => trace.dancer_on(end, place).label)
  places = "{standing[..2].join(" ")} over {standing[2..].join(" ")}"
  "{draft.bars()} of {draft.tune.bars} bars, ending {places}.\n{advice}"
}

// Draws where each figure leaves the dancers, or else the first beat on which it tangles.
pub fn chart_of_draft(draft: Draft) -> Text {
  frames = trace.trace(draft.figures)
  var panels: List<Panel> = [
    Panel { caption: "start", frame: Frame { spots: trace.starting_spots } },
  ]
  var notes = List<Text>()
  for at, figure in draft.figures {
    own = frames[start_of(draft, at)..start_of(draft, at + 1)]
    if own.first_where(frame => find_tangle(frame) is not none) is some(tangled) {
      panels.push(Panel { caption: "TANGLE in {at + 1}", frame: tangled })
    } else {
      panels.push(Panel { caption: "after {at + 1}", frame: own[own.size - 1] })
    }

    notes.push(legend(at, figure, own))
  }

  ([chart.draw(panels)] + notes).join("\n")
}

// Draws every beat of one figure.
pub fn chart_of_figure(draft: Draft, number: Str) -> Text {
  at = figure_index(draft, number)
  start = start_of(draft, at)
  own = copy trace.trace(draft.figures)[start..start_of(draft, at + 1)]
  var panels = List<Panel>()
  for offset, frame in own {
    beat = start + offset
    caption = "bar {beat / beats_per_bar + 1}.{beat % beats_per_bar + 1}"
    panels.push(Panel { caption, frame })
  }

  "{chart.draw(panels)}\n{legend(at, draft.figures[at], own)}"
}

fn start_of(draft: Draft, at: Int) -> Int { draft.figures[..at].sum(figure => figure.beats()) }

fn legend(at: Int, figure: Figure, frames: [Frame]) -> Text {
  heading = "{"{at + 1}".pad_start(3)}. {figure.notation()}"
  tangle = frames.filter_map(frame => find_tangle(frame)).first() else return heading
  "{heading}: {tangle.explain()}"
}
