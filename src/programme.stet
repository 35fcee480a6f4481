// Chooses what the band plays. New dances come first, in the order they were submitted. When there
// are none, the band goes round its book, which each new dance joins after its first outing.
import ./dance { Dance, Draft, Tune }
import ./figure
import ./refusal { Refusal }

pub const max_requests = 20
const max_book_size = 20
const house_composer = "the band"  // No guest can have this name, since it has a space.

table HouseDance | title: Str          | tune: Tune {
  welcome        | "Come Away In"      | :march
  puffins        | "The Puffins' Reel" | :reel
  ferry          | "The Last Ferry"    | :jig
  haar           | "Haar on the Water" | :strathspey
}

fn HouseDance.notation(self) -> Str {
  match self {
    :welcome => "circle left keep; circle right; partners swing; ones cast"
    :puffins => """
      partners set; partners cross; neighbors set; neighbors cross left; wheel right;
      firsts turn; seconds turn; circle left 2; ones set; partners swing; ones lead
      """
    :ferry => """
      wheel right; wheel left; firsts set; firsts cross; seconds set; seconds cross;
      neighbors dosido; partners cross keep; partners set; circle left; partners swing
      """
    :haar => """
      ones set; twos set; ones turn keep; twos turn; larks dosido; robins dosido;
      circle right 3; circle left 1; partners cross; neighbors swing
      """
  }
}

fn HouseDance.dance(self) -> Frozen<Dance> {
  accepted = {
    figures = figure.parse_figures(@notation())
    dance.accept(Draft { title: @title, composer: house_composer, tune: @tune, figures })
  } catch _ {
    panic("the house dances are all sound")
  }

  Frozen.of(accepted)
}

pub type Programme {
  pub readonly playing: Frozen<Dance>,
  pub readonly requests: List<Frozen<Dance>> = [],
  pub readonly book: List<Frozen<Dance>>,
  is_new: Bool = false,
  is_repeat: Bool = false,
}
  // Each house dance is either playing or in the book.
  claim every house: HouseDance { is_house_dance(@playing, house) or is_in(@book, house) }
  claim @book.size <= 20
  // No other dance is the band's, so a full book always has a guest's dance to drop.
  claim count_by_the_band(@book) + Int(is_by_the_band(@playing)) <= HouseDance.all.size
  claim every dance in @requests { not is_by_the_band(dance) }
  // The band knows one version of each dance, so no place in the book is wasted.
  claim not has_version_of(@book, @playing)
  claim has_no_repeats(@book)
  // A dance only leaves the band when its revision begins, or when there's no room for it.
  claim every method {
    keeps_or_may_drop(old self, self, old @playing)
      and every dance in old @book { keeps_or_may_drop(old self, self, dance) }
      and every dance in old @requests { has_dance(self, dance) }
  }

spec fn is_version_of(a: Dance, b: Dance) -> Bool {
  a.card.title == b.card.title and a.card.composer == b.card.composer
}

spec fn has_version_of(book: [Frozen<Dance>], dance: Dance) -> Bool {
  any other in book { is_version_of(other, dance) }
}

spec fn has_no_repeats(book: [Frozen<Dance>]) -> Bool {
  every a in 0..book.size {
    every b in 0..a { not is_version_of(book[a], book[b]) }
  }
}

spec fn has_card(dances: [Frozen<Dance>], dance: Dance) -> Bool {
  any other in dances { other.card == dance.card }
}

spec fn has_dance(programme: Programme, dance: Dance) -> Bool {
  programme.playing.card == dance.card
    or has_card(programme.book, dance)
    or has_card(programme.requests, dance)
}

spec fn keeps_or_may_drop(before: Programme, after: Programme, dance: Dance) -> Bool {
  if has_dance(after, dance) { return true }
  begun = before.requests.first() else return false
  is_revision = is_version_of(before.playing, begun) or has_version_of(before.book, begun)
  after.playing.card == begun.card
    and if is_revision { is_version_of(dance, begun) } else { after.book.size == 20 }
}

spec fn is_house_dance(dance: Dance, house: HouseDance) -> Bool {
  dance.card.title == house.title and dance.card.composer == house_composer
}

spec fn is_in(book: [Frozen<Dance>], house: HouseDance) -> Bool {
  any dance in book { is_house_dance(dance, house) }
}

spec fn count_by_the_band(book: [Frozen<Dance>]) -> Int {
  book.count(dance => is_by_the_band(dance))
}

fn is_by_the_band(dance: Dance) -> Bool { dance.card.composer == house_composer }

pub fn Programme.new() -> Programme {
  var book = HouseDance.all.map(house => house.dance())
  playing = book.remove(0)
  Programme { playing, book }
}

// Adds a dance to the requests, and returns how many are ahead of it.
pub fn Programme.request(edit self, take dance: Dance) -> Int {
  require not is_by_the_band(dance)

  if @requests.any(other => other.card.composer == dance.card.composer) {
    fail Refusal.one_dance_at_a_time
  }

  if @requests.size >= max_requests { fail Refusal.too_many_dances }
  @requests.push(Frozen.of(dance))
  @requests.size - 1
}

// Moves on to the next time through. A dance is played twice, so that a couple who stood out for it
// get their turn, but one from the book gives way to a request at once.
pub fn Programme.move_on(edit self) {
  if not @is_repeat and (@is_new or @requests.is_empty()) {
    @is_repeat = true
    return
  }

  @book.push(@playing)
  @is_repeat = false
  @is_new = not @requests.is_empty()
  if @is_new {
    @playing = @requests.remove(0)
    drop_older_version(edit @book, @playing.card)
    if @book.size > max_book_size { drop_oldest_guest_dance(edit @book) }
  } else {
    @playing = @book.remove(0)
  }
}

// A revised dance takes the place of its older version.
fn drop_older_version(edit book: List<Frozen<Dance>>, card: Draft) {
  claim count_by_the_band(book) <= count_by_the_band(old book)

  book.retain(other => (other.card.title, other.card.composer) != (card.title, card.composer))
}

// The book is in the order that its dances were last played.
fn drop_oldest_guest_dance(edit book: List<Frozen<Dance>>) {
  proved require count_by_the_band(book) < book.size
  claim never panics
  claim every house: HouseDance { is_in(book, house) == is_in(old book, house) }

  oldest = book.find_where(dance => not is_by_the_band(dance))
    else panic("a full book has a guest's dance")
  book.remove(oldest)
}
