// The dance floor: the lines, the dance that they are dancing, and how far through it they are.
// Those three settle where everybody is.
import ./dance { Dance }
import ./figure { Dancer, beats_per_bar }
import ./lines {
  Couple, Lines, are_partners, has_moved_on, has_pair, leaving_repeats_no_meeting,
  nobody_meets_again, only_replaces, only_replaces_each, places_of,
}
import ./trace { Frame }

// The band vamps for four bars before each time through, while the new sets form.
pub const intro_beats = 4 * beats_per_bar

// Two players who will come in as a couple when the lines next change.
pub data Promise { lark: Text, robin: Text }

pub fn Promise.involves(self, name: Str) -> Bool { @lark == name or @robin == name }

pub type Floor {
  pub readonly lines: Lines = Lines(),
  pub readonly dance: Frozen<Dance>,
  pub readonly beat: Int = -intro_beats,      // The tune begins on beat 0.
  pub readonly waiting: List<Text> = [],      // Those who will come in the next time it begins.
  pub readonly promises: List<Promise> = [],  // The oldest is first.
}
  claim -intro_beats <= @beat < @dance.frames.size
  // Nobody has two places, or has one and is waiting for another.
  claim every name: Text {
    places_of(@lines.couples, name) + @waiting.count_of(name) <= 1
  }
  claim every method except [start_again] { keeps_places(old self, self) }
  // Nobody is promised twice, or to themselves, or while they're sitting.
  claim every name: Text {
    promises_of(@promises, name)
      <= min(1, places_of(@lines.couples, name) + @waiting.count_of(name))
  }

spec fn promises_of(promises: [Promise], name: Str) -> Int {
  promises.count(promise => promise.lark == name) + promises.count(promise => promise.robin == name)
}

// It's the same dance, in the same sets, and every place has the same dancer or else a stand-in.
pub spec fn keeps_places(before: Floor, after: Floor) -> Bool {
  identical(after.dance, before.dance)
    and after.lines.is_head_out == before.lines.is_head_out
    and after.lines.couples.size == before.lines.couples.size
    and every at, was in before.lines.couples {
      now = after.lines.couples[at]
      now.id == was.id
        and (now.lark is none or now.lark == was.lark)
        and (now.robin is none or now.robin == was.robin)
    }
}

// `name` is off the floor, any promise of theirs is off, and everything else is as it was.
pub spec fn only_departs(before: Floor, after: Floor, name: Str) -> Bool {
  only_replaces(before.lines, after.lines, name)
    and after.waiting == before.waiting.filter(other => other != name)
    and after.promises == before.promises.filter(each => each.lark != name and each.robin != name)
    and after.beat == before.beat
}

pub spec fn is_one_beat_on(before: Floor, after: Floor) -> Bool {
  after.beat == before.beat + 1 and identical(after, Floor { ..before, beat: after.beat })
}

// A new time through is about to begin, with the lines moved on. Those who were promised gave up
// any places first, and came in with those who were waiting.
pub spec fn has_started_again(before: Floor, after: Floor) -> Bool {
  promised = before.promises.flat_map(promise => [promise.lark, promise.robin])
  newcomers = promised + before.waiting.filter(name => not promised.has(name))
  any vacated: Lines {
    only_replaces_each(before.lines, vacated, promised)
      and has_moved_on(vacated, after.lines, newcomers)
  }
    and every promise in before.promises { are_partners(after.lines, promise.lark, promise.robin) }
    and nobody_meets_again(before.lines, after.lines)
    and after.promises.size == 0
    and after.waiting.size == 0
    and after.beat == -intro_beats
}

pub fn Floor.new(take dance: Frozen<Dance>) -> Floor { Floor { dance } }

// Puts a player on the list to come in. Returns false if they're on it already, or in the lines.
pub fn Floor.arrive(edit self, name: Str) -> Bool {
  claim identical(self, Floor { ..old self, waiting: @waiting })
  claim result == ((old self).part_of(name) is :watching)
  claim @waiting == if result { old @waiting + [name] } else { old @waiting }

  if @part_of(name) is not :watching { return false }
  @waiting.push(name)
  true
}

pub fn Floor.is_promised(self, name: Str) -> Bool {
  @promises.any(promise => promise.involves(name))
}

pub fn Floor.promised_to(self, name: Str) -> Text? {
  promise = try @promises.first_where(each => each.involves(name))
  if promise.lark == name { promise.robin } else { promise.lark }
}

// Until the lines change, each of the two stays in their place or on the waiting list.
pub fn Floor.add_promise(edit self, promise: Promise) {
  proved require promise.lark != promise.robin
  proved require not @is_promised(promise.lark) and not @is_promised(promise.robin)
  proved require @part_of(promise.lark) is not :watching
  proved require @part_of(promise.robin) is not :watching
  claim identical(self, Floor { ..old self, promises: @promises })
  claim @promises == old @promises + [promise]

  @promises.push(promise)
}

// A stand-in takes over at once, from the very spot that the player is on. Any promise is off.
pub fn Floor.depart(edit self, name: Str) {
  claim only_departs(old self, self, name)
  claim @part_of(name) is :watching
  claim every other: Text {
    other == name or @part_of(other) == (old self).part_of(other)
  }

  @waiting.retain(other => other != name)
  @promises.retain(promise => not promise.involves(name))
  @lines.stand_in_for(name)
  prove promises_of(@promises, name) == 0
  prove every other: Text {
    promises_of(@promises, other) <= promises_of(old @promises, other)
  }

  prove every other: Text {
    other == name or @waiting.count_of(other) == (old @waiting).count_of(other)
  }
}

pub fn Floor.is_on_last_beat(self) -> Bool {
  claim result == (@beat + 1 >= @dance.card.tune.bars * beats_per_bar)

  @beat >= @dance.frames.size - 1
}

pub fn Floor.next_beat(edit self) {
  require not @is_on_last_beat()
  claim is_one_beat_on(old self, self)

  @beat += 1
}

// This is the only way to change anyone's place, and it has to wait for the last figure to end.
pub fn Floor.start_again(edit self, take dance: Frozen<Dance>) {
  proved require @is_on_last_beat()
  claim has_started_again(old self, self) and identical(@dance, old dance)
  claim every name in old @waiting { @part_of(name) is :dancing(_, _) }
  claim every promise in old @promises {
    @part_of(promise.lark) is :dancing(_, _) and @part_of(promise.robin) is :dancing(_, _)
  }

  claim every name: Text {
    (@part_of(name) is :watching) == ((old self).part_of(name) is :watching)
  }

  // Those who are promised give up their places, and come in as if they had rejoined. Newcomers
  // pair up in order, so they go ahead of the others, where an odd one can't split them.
  promised = names_in(@promises)
  newcomers = promised + @waiting.filter(name => not promised.has(name))
  @lines = @lines.without(promised)
  spec vacated = @lines
  @lines.move_on(newcomers)
  proof leaving_repeats_no_meeting(old @lines, vacated, @lines, promised, newcomers)
  @waiting.clear()
  @promises.clear()
  @dance = dance
  @beat = -intro_beats
}

// Lists each lark, followed by their robin.
fn names_in(promises: [Promise]) -> List<Text> {
  claim result == promises.flat_map(promise => [promise.lark, promise.robin])
  claim every name: Text { result.count_of(name) == promises_of(promises, name) }
  claim every promise in promises { has_pair(result, promise.lark, promise.robin) }

  var names = List<Text>()
  for promise in promises {
    names.push(promise.lark)
    names.push(promise.robin)
  }

  names
}

// How every set looks on this beat.
pub fn Floor.frame(self) -> Frame {
  if @beat < 0 { Frame { spots: trace.starting_spots } } else { @dance.frames[@beat] }
}

// A player's part in this time through. `ones` is where their set's upper couple is in the lines.
pub type Part = watching | waiting | standing_out | dancing(ones: Int, dancer: Dancer)

spec fn player_as(ones: Couple, twos: Couple, dancer: Dancer) -> Text? {
  match dancer {
    :lark_one => ones.lark
    :robin_one => ones.robin
    :lark_two => twos.lark
    :robin_two => twos.robin
  }
}

pub fn Floor.part_of(self, name: Str) -> Part {
  claim (result is :watching) == (places_of(@lines.couples, name) == 0 and not @waiting.has(name))
  claim (result is :waiting) == @waiting.has(name)
  claim if result is :dancing(ones, dancer) {
    0 <= ones < @lines.couples.size
      and @lines.neighbors_of(ones) == ones + 1
      and player_as(@lines.couples[ones], @lines.couples[ones + 1], dancer) == name
  }

  claim if result is :standing_out {
    every at, couple in @lines.couples {
      if couple.lark == name or couple.robin == name { @lines.neighbors_of(at) is none }
    }
  }

  seat = @lines.seat_of(name) else return if @waiting.has(name) { :waiting } else { :watching }
  neighbors = @lines.neighbors_of(seat.couple) else return :standing_out
  :dancing(min(seat.couple, neighbors), dancer_in(seat.couple < neighbors, seat.role))
}

pub table dancer_in(is_ones: Bool, role: lines.Role) -> Dancer {
  true  | :lark  => :lark_one
  true  | :robin => :robin_one
  false | :lark  => :lark_two
  false | :robin => :robin_two
}
