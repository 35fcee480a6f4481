// The figures that a dance is made from, and how a composer writes them.

// The four dancers of a set. The ones travel down the hall, away from the band, and the twos up.
pub table Dancer | label: Str | title: Str {
  lark_one       | "L1"       | "lark of the ones"
  robin_one      | "R1"       | "robin of the ones"
  lark_two       | "L2"       | "lark of the twos"
  robin_two      | "R2"       | "robin of the twos"
}

// Who dances a figure for two. These name people and not places, so they hold all through a dance.
pub type Who = partners | neighbors | ones | twos | larks | robins | firsts | seconds

// Returns the dancer that this one pairs up with, or none if they aren't among those named.
pub table mate(who: Who, dancer: Dancer) -> Dancer? {
  :partners or :ones    | :lark_one  => :robin_one
  :partners or :ones    | :robin_one => :lark_one
  :partners or :twos    | :lark_two  => :robin_two
  :partners or :twos    | :robin_two => :lark_two
  :neighbors or :larks  | :lark_one  => :lark_two
  :neighbors or :larks  | :lark_two  => :lark_one
  :neighbors or :robins | :robin_one => :robin_two
  :neighbors or :robins | :robin_two => :robin_one
  :firsts               | :lark_one  => :robin_two
  :firsts               | :robin_two => :lark_one
  :seconds              | :robin_one => :lark_two
  :seconds              | :lark_two  => :robin_one
  _                     | _          => none
}

pub type Side = left | right

// How many places a circle or a wheel goes round.
pub type Places = Int where 1 <= it <= 4

pub type Move =
  | circle(Side, Places)
  | wheel(Side, Places)
  | cross(Who, Side)
  | turn(Who, Side)
  | swing(Who)
  | set(Who)
  | dosido(Who)
  | cast(Who)
  | lead(Who)

// A move without its details, which is what a dancer answers a call with, by its name or its key.
pub table Step | key: Str | takes_hands: Bool {
  circle       | "o"      | true
  wheel        | "w"      | true
  cross        | "x"      | true
  turn         | "t"      | true
  swing        | "s"      | true
  set          | "v"      | false
  dosido       | "d"      | false
  cast         | "c"      | false
  lead         | "l"      | true
}

pub fn Step.from_answer(word: Str) -> Step? {
  Step.all.first_where(step => word == step.key or word == step.name)
}

// With `keeps_hands`, the dancers hold on all through the figure that comes next.
pub data Figure { move: Move, keeps_hands: Bool = false }

pub const beats_per_bar = 2

pub type Bars = Int where it == 2 or it == 4

pub fn Figure.bars(self) -> Bars {
  match @move {
    :circle(_, places) | :wheel(_, places) => if places <= 2 { 2 } else { 4 }
    :cross(_, _) | :set(_) => 2
    :turn(_, _) | :swing(_) | :dosido(_) | :cast(_) | :lead(_) => 4
  }
}

pub fn Figure.beats(self) -> Int { @bars() * beats_per_bar }

pub fn Figure.step(self) -> Step {
  match @move {
    :circle(_, _) => :circle
    :wheel(_, _) => :wheel
    :cross(_, _) => :cross
    :turn(_, _) => :turn
    :swing(_) => :swing
    :set(_) => :set
    :dosido(_) => :dosido
    :cast(_) => :cast
    :lead(_) => :lead
  }
}

// Says whether the call is for this dancer. Those who only make way for a cast or a lead don't
// count.
pub fn Figure.is_danced_by(self, dancer: Dancer) -> Bool {
  match @move {
    :circle(_, _) | :wheel(_, _) => true
    :cross(who, _)
      | :turn(who, _)
      | :swing(who)
      | :set(who)
      | :dosido(who)
      | :cast(who)
      | :lead(who) => mate(who, dancer) is not none
  }
}

// Returns the figure as a composer would write it.
pub fn Figure.notation(self) -> Text {
  step = @step().name
  move = match @move {
    :circle(side, places) | :wheel(side, places) => "{step} {side.name} {places}"
    :cross(who, side) | :turn(who, side) => "{who.name} {step} {side.name}"
    :swing(who) | :set(who) | :dosido(who) | :cast(who) | :lead(who) => "{who.name} {step}"
  }

  if @keeps_hands { "{move} keep" } else { move }
}

pub type BadFigure = unknown(Text) | no_hands_to_keep(Step)

// Reads a list such as "ones cast; partners turn left keep".
pub fn parse_figures(text: Str) -> List<Figure> {
  text.split(';').filter(part => not part.is_blank()).map(part => parse_figure(part))
}

pub fn parse_figure(text: Str) -> Figure {
  lower = text.lower_ascii().replace("neighbours", "neighbors")
  var words = lower.words().list()
  keeps_hands = words.last() == "keep"
  if keeps_hands { words.pop() }

  move = parse_move(words) else fail BadFigure.unknown(text.trim())
  figure = Figure { move, keeps_hands }
  if keeps_hands and not figure.step().takes_hands {
    fail BadFigure.no_hands_to_keep(figure.step())
  }

  figure
}

fn parse_move(words: [Str]) -> Move? {
  match words {
    ["circle", side] => :circle(try Side.from_name(side), 4)
    ["circle", side, places] => :circle(try Side.from_name(side), try parse_places(places))
    ["wheel", side] => :wheel(try Side.from_name(side), 4)
    ["wheel", side, places] => :wheel(try Side.from_name(side), try parse_places(places))
    [who, "cross"] => :cross(try Who.from_name(who), :right)
    [who, "cross", side] => :cross(try Who.from_name(who), try Side.from_name(side))
    [who, "turn"] => :turn(try Who.from_name(who), :right)
    [who, "turn", side] => :turn(try Who.from_name(who), try Side.from_name(side))
    [who, "swing"] => :swing(try Who.from_name(who))
    [who, "set"] => :set(try Who.from_name(who))
    [who, "dosido"] => :dosido(try Who.from_name(who))
    [who, "cast"] => :cast(try Who.from_name(who))
    [who, "lead"] => :lead(try Who.from_name(who))
    else => none
  }
}

fn parse_places(word: Str) -> Places? { Places.of(try word.parse_digits(10)) }

pub const guide = """
  A set is two couples, each a lark and a robin. With the band at the top:
      L1  R1    is how a dance starts,    L2  R2    is how it must end, so that
      L2  R2    and                       L1  R1    the ones go down the hall.
  FIGURE                   BARS  HANDS   WHAT IT DOES
  circle left|right [1-4]  2, 4  both    all go round that many places: 1 or 2
  wheel left|right [1-4]   2, 4  one       in 2 bars, and 3 or 4 (all) in 4 bars
  WHO cross [left|right]   2     one     the two change places
  WHO set                  2     none    a step to each side, on the spot
  WHO turn [left|right]    4     one     once round, back to places
  WHO swing                4     both    twice round, back to places
  WHO dosido               4     none    back to back, back to places
  WHO cast                 4     none    rows change over, WHO on the outside
  WHO lead                 4     nearer  rows change over, WHO on the inside
  WHO is partners or neighbors (everyone dances), or one pair: ones, twos,
  larks, robins, firsts (the corners L1 and R2) or seconds (R1 and L2).
  End a figure with "keep" to hold on through the next, which earns a bonus.
  A pair who keep a hold from corner to corner, as in a wheel, stay in the
  middle. It can be kept if the next figure doesn't send them back to their
  corners, as when it joins the same hands again: wheel right keep; wheel right.
  """
