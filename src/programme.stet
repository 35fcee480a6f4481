// Chooses what the band plays. New dances come first, in the order they were submitted. When there
// are none, the band goes round its book, which each new dance joins after its first outing.
import ./dance { Dance, Draft, Tune }
import ./figure

pub const max_requests = 20
const max_book_size = 20
const house_composer = "the band"  // No guest can have this name, since it has a space.

table HouseDance | title: Str          | tune: Tune {
  welcome        | "Come Away In"      | :march
  puffins        | "The Puffins' Reel" | :reel
  ferry          | "The Last Ferry"    | :jig
  haar           | "Haar on the Water" | :strathspey
}

fn HouseDance.notation(self) -> Str {
  match self {
    :welcome => "circle left keep; circle right; partners swing; ones cast"
    :puffins => """
      partners set; partners cross; neighbors set; neighbors cross left; wheel right;
      firsts turn; seconds turn; circle left 2; ones set; partners swing; ones lead
      """
    :ferry => """
      wheel right; wheel left; firsts set; firsts cross; seconds set; seconds cross;
      neighbors dosido; partners cross keep; partners set; circle left; partners swing
      """
    :haar => """
      ones set; twos set; ones turn keep; twos turn; larks dosido; robins dosido;
      circle right 3; circle left 1; partners cross; neighbors swing
      """
  }
}

fn HouseDance.dance(self) -> Frozen<Dance> {
  accepted = {
    figures = figure.parse_figures(@notation())
    dance.accept(Draft { title: @title, composer: house_composer, tune: @tune, figures })
  } catch _ {
    panic("the house dances are all sound")
  }

  Frozen.of(accepted)
}

pub type Programme {
  pub readonly playing: Frozen<Dance>,
  pub readonly requests: List<Frozen<Dance>> = [],
  pub readonly book: List<Frozen<Dance>>,
  is_new: Bool = false,
  is_repeat: Bool = false,
}
  // Each house dance is either playing or in the book.
  claim every house: HouseDance {
    is_house_dance(@playing, house) or any dance in @book { is_house_dance(dance, house) }
  }
  claim @book.size <= 20

spec fn is_house_dance(dance: Dance, house: HouseDance) -> Bool {
  dance.card.title == house.title and dance.card.composer == house_composer
}

pub fn Programme.new() -> Programme {
  var book = HouseDance.all.map(house => house.dance())
  playing = book.remove(0)
  Programme { playing, book }
}

pub type Refusal = one_at_a_time | full

// Adds a dance to the requests, and returns how many are ahead of it.
pub fn Programme.request(edit self, take dance: Dance) -> Int {
  if @requests.any(other => other.card.composer == dance.card.composer) {
    fail Refusal.one_at_a_time
  }

  if @requests.size >= max_requests { fail Refusal.full }
  @requests.push(Frozen.of(dance))
  @requests.size - 1
}

// Moves on to the next time through. A dance is played twice, so that a couple who stood out for it
// get their turn, but one from the book gives way to a request at once.
pub fn Programme.move_on(edit self) {
  if not @is_repeat and (@is_new or @requests.is_empty()) {
    @is_repeat = true
    return
  }

  // A revised dance takes the place of its older version.
  Draft { title, composer, .. } = @playing.card
  @book.retain(other => (other.card.title, other.card.composer) != (title, composer))
  @book.push(@playing)
  @is_repeat = false
  @is_new = not @requests.is_empty()
  @playing = if @is_new { @requests.remove(0) } else { @book.remove(0) }
  if @book.size > max_book_size { @book.remove(0) }
}
