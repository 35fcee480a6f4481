// Decides whether some figures make a dance. Only `accept` can make a Dance, so the band never
// plays one that hasn't passed.
import ./figure { Figure, beats_per_bar, mate }
import ./tangle { Tangle, find_tangle, has_tangle, is_untangled }
import ./trace { Frame, Spots, bottom_lark, bottom_robin, top_lark, top_robin }

pub table Tune | bars: Int | beat: Duration {
  march        | 16        | 700ms
  reel         | 32        | 600ms
  jig          | 32        | 500ms
  strathspey   | 32        | 850ms
}

// A dance as its composer wrote it, which may be unfinished or tangled.
pub data Draft { title: Text, composer: Text, tune: Tune, figures: List<Figure> = [] }

pub fn Draft.bars(self) -> Int { @figures.sum(figure => figure.bars()) }

pub type Dance { pub readonly card: Draft, pub readonly frames: List<Frame> }
  // It fills its tune exactly.
  claim @card.figures.sum(figure => figure.bars()) == @card.tune.bars
  claim @frames.size == @card.tune.bars * beats_per_bar
  // What's danced is what the card says.
  claim @frames == trace.trace(@card.figures)
  claim every frame in @frames { is_untangled(frame) }
  // On no beat of a dosido on the card does anyone who is named for it hold a hand.
  claim every at, figure in @card.figures {
    every beat, frame in @frames {
      if figure.move is :dosido(who) and trace.is_in_figure(@card.figures, at, beat) {
        every hold in frame.holds {
          mate(who, hold.first.dancer) is none and mate(who, hold.second.dancer) is none
        }
      }
    }
  }
  claim @frames.size > 0 and is_ready_to_go_again(@frames[@frames.size - 1])

// Each couple is where the other began, with each dancer in their own line and their hands free.
spec fn is_ready_to_go_again(frame: Frame) -> Bool {
  start = trace.starting_spots
  frame.holds.size == 0 and every i in 0..4 { frame.spots[i] == start[(i + 2) % 4] }
}

// The rules for a dance, given the frames of its figures.
spec fn is_sound(draft: Draft, frames: [Frame]) -> Bool {
  draft.figures.sum(figure => figure.bars()) == draft.tune.bars
    and every frame in frames { is_untangled(frame) }
    and frames.size > 0
    and is_ready_to_go_again(frames[frames.size - 1])
}

const progressed_spots: Spots = [bottom_lark, bottom_robin, top_lark, top_robin]

pub type Flaw =
  | tangled(beat: Int, tangle: Tangle)  // `beat` is an index into the frames.
  | wrong_length(bars: Int, tune: Tune)
  | no_progress
  | out_of_place
  | still_holding

// Returns the flaw that a composer should mend first, given the frames of the draft's figures.
pub fn find_flaw(draft: Draft, frames: [Frame]) -> Flaw? {
  claim (result is none) == is_sound(draft, frames)
  claim if result is some(:tangled(beat, tangle)) {
    0 <= beat < frames.size and has_tangle(frames[beat], tangle)
  }

  for beat, frame in frames {
    if find_tangle(frame) is some(tangle) { return :tangled(beat, tangle) }
  }

  if draft.bars() != draft.tune.bars { return :wrong_length(draft.bars(), draft.tune) }
  last = frames[frames.size - 1]
  if last.places() == trace.starting_spots { return :no_progress }
  if last.places() != progressed_spots { return :out_of_place }
  if not last.holds.is_empty() { return :still_holding }
  none
}

pub fn accept(draft: Draft) -> Dance {
  // Every sound dance is accepted, and no other.
  claim succeeds == is_sound(draft, trace.trace(draft.figures))
  claim if succeeds { result.card == draft }

  frames = trace.trace(draft.figures)
  if find_flaw(draft, frames) is some(flaw) { fail flaw }
  Dance { card: draft, frames }
}

pub fn Flaw.explain(self) -> Text {
  match self {
    :tangled(beat, tangle) =>
      "there's a tangle in bar {beat / beats_per_bar + 1}: {tangle.explain()}"
    :wrong_length(bars, tune) => "it takes {bars} bars, and a {tune.name} has {tune.bars}"
    :no_progress => "everyone ends where they began, so nobody meets new neighbors"
    :out_of_place => "it has to end with L2 R2 at the top and L1 R1 below them"
    :still_holding => "hands are still kept at the end, when the couples have to move on"
  }
}
