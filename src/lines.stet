// The two long lines: who stands where, and how that changes from one time through the tune to the
// next.

// Stand-ins make the lines up to this length, so that there's always someone new to meet.
pub const min_couples = 6

pub type Role = lark | robin

// Each role has a player's name, or none for a stand-in. `id` follows a couple along the hall.
pub data Couple { id: Int, lark: Text? = none, robin: Text? = none }

pub fn Couple.player(self, role: Role) -> Str? {
  if role is :lark { @lark } else { @robin }
}

fn Couple.has_players(self) -> Bool { @lark is not none or @robin is not none }

// A dancer's place in the lines. Couples are counted from the band's end, which is the head.
pub data Seat { couple: Int, role: Role }

// Couples dance in sets of two, counted from the head, or from the second couple if the head one is
// standing out. A couple that is left over at the foot stands out too.
pub type Lines {
  pub readonly couples: List<Couple>,
  pub readonly is_head_out: Bool = false,
  next_id: Int,
  leavers: List<Text> = [],  // Those who have given up a place during this time through.
}
  claim @couples.size >= min_couples
  // No two couples have the same id, so claims can follow a couple by it.
  claim every couple in @couples { 0 <= couple.id < @next_id }
  claim every j in 0..@couples.size {
    every i in 0..j { @couples[i].id != @couples[j].id }
  }
  claim every name in @leavers { places_of(@couples, name) == 0 }

pub fn Lines.new() -> Lines {
  Lines { couples: List.filled_by(min_couples, id => Couple { id }), next_id: min_couples }
}

// Returns the position of the other couple in this one's set, or none if it's standing out.
pub fn Lines.neighbors_of(self, couple: Int) -> Int? {
  require 0 <= couple < @couples.size
  claim never panics
  claim if result is some(other) { 0 <= other < @couples.size and (other - couple).abs() == 1 }

  // Only a couple at an end stands out.
  claim if result is none { couple == 0 or couple == @couples.size - 1 }

  other = if (couple % 2 == 1) == @is_head_out { couple + 1 } else { couple - 1 }
  if 0 <= other < @couples.size { other } else { none }
}

// No couple is in two sets.
pub proof fn neighbors_are_mutual(lines: Lines, at: Int) {
  require 0 <= at < lines.couples.size
  claim if lines.neighbors_of(at) is some(other) { lines.neighbors_of(other) == at }
}

pub fn Lines.seat_of(self, name: Str) -> Seat? {
  couple = try @couples.find_where(each => each.lark == name or each.robin == name)
  Seat { couple, role: if @couples[couple].lark == name { :lark } else { :robin } }
}

// Returns none if this player has no place, or is beside a stand-in.
pub fn Lines.partner_of(self, name: Str) -> Str? {
  seat = try @seat_of(name)
  @couples[seat.couple].player(if seat.role is :lark { :robin } else { :lark })
}

// Returns the players in the couples from `start` up to `end`.
pub fn Lines.players_in(self, start: Int, end: Int) -> List<Text> {
  var names = List<Text>()
  for couple in @couples[start..end] {
    for role in Role.all {
      if couple.player(role) is some(name) { names.push(name) }
    }
  }

  names
}

// These are the same lines, except that if `name` had a place, a stand-in has it and they're a
// leaver.
pub spec fn only_replaces(before: Lines, after: Lines, name: Str) -> Bool {
  after.is_head_out == before.is_head_out
    and after.couples.size == before.couples.size
    and after.leavers
      == before.leavers + (if places_of(before.couples, name) > 0 { [name] } else { [] })
    and every at, was in before.couples {
      after.couples[at].id == was.id
        and after.couples[at].lark == (if was.lark == name { none } else { was.lark })
        and after.couples[at].robin == (if was.robin == name { none } else { was.robin })
    }
}

pub fn Lines.stand_in_for(edit self, name: Str) {
  claim only_replaces(old self, self, name)
  claim every other: Text {
    places_of(@couples, other) == if other == name { 0 } else { places_of(old @couples, other) }
  }

  if @seat_of(name) is not none { @leavers.push(name) }
  for edit couple in @couples {
    if couple.lark == name { couple.lark = none }
    if couple.robin == name { couple.robin = none }
  }
}

// As only_replaces, for each of several players.
pub spec fn only_replaces_each(before: Lines, after: Lines, names: [Text]) -> Bool {
  after.is_head_out == before.is_head_out
    and after.couples.size == before.couples.size
    and after.next_id == before.next_id
    and every name: Text {
      after.leavers.has(name)
          == (before.leavers.has(name) or (names.has(name) and places_of(before.couples, name) > 0))
        and places_of(after.couples, name)
          == (if names.has(name) { 0 } else { places_of(before.couples, name) })
    }
    and every at, was in before.couples {
      after.couples[at].id == was.id
        and after.couples[at].lark == unless_among(was.lark, names)
        and after.couples[at].robin == unless_among(was.robin, names)
    }
}

spec fn unless_among(player: Text?, names: [Text]) -> Text? {
  if player is some(name) and names.has(name) { none } else { player }
}

// Returns these lines as they would be if each of these players gave up any place that they have.
pub fn Lines.without(take self, names: [Text]) -> Lines {
  claim only_replaces_each(old self, result, names)

  for at, name in names {
    invariant only_replaces_each(old self, self, names[..at])

    @stand_in_for(name)
  }

  self
}

// The id of the couple that this one is in a set with.
spec fn neighbors_id(lines: Lines, at: Int) -> Int? {
  if 0 <= at < lines.couples.size and lines.neighbors_of(at) is some(other) {
    lines.couples[other].id
  } else {
    none
  }
}

// No couple is in a set with the couple that it has just danced with, or stands out twice running.
spec fn has_new_neighbors(before: Lines, after: Lines) -> Bool {
  every from, was in before.couples {
    every to, now in after.couples {
      if now.id == was.id { neighbors_id(after, to) != neighbors_id(before, from) }
    }
  }
}

// Where the couple that is now at `at` stood before the lines progressed, and the other way round.
spec fn changed_with(before: Lines, at: Int) -> Int { before.neighbors_of(at) else at }

// The couples that stay are in the order that the dance left them in.
spec fn is_in_danced_order(before: Lines, after: Lines) -> Bool {
  every a, upper in before.couples {
    every b, lower in before.couples {
      if changed_with(before, a) < changed_with(before, b) { is_above(after, upper.id, lower.id) }
    }
  }
}

// If both of these couples are in the lines, the first is nearer the band.
spec fn is_above(lines: Lines, upper_id: Int, lower_id: Int) -> Bool {
  every i, upper in lines.couples {
    every j, lower in lines.couples {
      if upper.id == upper_id and lower.id == lower_id { i < j }
    }
  }
}

// It's the same couple, and any player that it had is still in their role.
spec fn carries_on(was: Couple, now: Couple) -> Bool {
  now.id == was.id
    and (was.lark is none or now.lark == was.lark)
    and (was.robin is none or now.robin == was.robin)
}

spec fn keeps_players(before: Lines, after: Lines) -> Bool {
  every was in before.couples {
    (was.lark is none and was.robin is none) or any now in after.couples { carries_on(was, now) }
  }
}

// How many places this player has.
pub spec fn places_of(couples: [Couple], name: Str) -> Int {
  couples.count(couple => couple.lark == name) + couples.count(couple => couple.robin == name)
}

// Each newcomer has one more place, and nobody else has gained or lost one.
spec fn seats_just(before: Lines, after: Lines, newcomers: [Text]) -> Bool {
  every name: Text {
    places_of(after.couples, name) == places_of(before.couples, name) + newcomers.count_of(name)
  }
}

// Only new couples, if any, stand between this couple and one end of the lines.
spec fn is_at_an_end(before: Lines, after: Lines, at: Int) -> Bool {
  every i, couple in after.couples { i >= at or couple.id >= before.next_id }
    or every i, couple in after.couples { i <= at or couple.id >= before.next_id }
}

spec fn has_newcomer(before: Lines, couple: Couple) -> Bool {
  (couple.lark is some(lark) and places_of(before.couples, lark) == 0)
    or (couple.robin is some(robin) and places_of(before.couples, robin) == 0)
}

// Anyone who had no place before is at an end of the lines, and dances at once.
spec fn brings_in_at_ends(before: Lines, after: Lines) -> Bool {
  every at, couple in after.couples {
    if has_newcomer(before, couple) {
      is_at_an_end(before, after, at) and after.neighbors_of(at) is not none
    }
  }
}

// A player who has left and come back is opposite stand-ins, so they meet nobody a second time.
spec fn keeps_leavers_apart(before: Lines, after: Lines) -> Bool {
  every at, couple in after.couples {
    if has_leaver(before, couple) and after.neighbors_of(at) is some(other) {
      after.couples[other].lark is none and after.couples[other].robin is none
    }
  }
}

spec fn has_leaver(before: Lines, couple: Couple) -> Bool {
  (couple.lark is some(lark) and before.leavers.has(lark))
    or (couple.robin is some(robin) and before.leavers.has(robin))
}

pub spec fn are_partners(lines: Lines, lark: Str, robin: Str) -> Bool {
  any couple in lines.couples { couple.lark == lark and couple.robin == robin }
}

// Taking these names two at a time, one of the pairs is this one.
pub spec fn has_pair(names: [Text], lark: Str, robin: Str) -> Bool {
  any at in 0..names.size - 1 { at % 2 == 0 and names[at] == lark and names[at + 1] == robin }
}

// The newcomers are partners two by two, with the first of each pair as the lark.
spec fn pairs_up(lines: Lines, newcomers: [Text]) -> Bool {
  every lark: Text {
    every robin: Text {
      if has_pair(newcomers, lark, robin) { are_partners(lines, lark, robin) }
    }
  }
}

// Each pair of newcomers are partners, unless they're among the rest, who have yet to come in.
spec fn pairs_up_but(lines: Lines, newcomers: [Text], rest: [Text]) -> Bool {
  every lark: Text {
    every robin: Text {
      if has_pair(newcomers, lark, robin) {
        are_partners(lines, lark, robin) or has_pair(rest, lark, robin)
      }
    }
  }
}

pub spec fn has_moved_on(before: Lines, after: Lines, newcomers: [Text]) -> Bool {
  has_new_neighbors(before, after)
    and is_in_danced_order(before, after)
    and keeps_players(before, after)
    and seats_just(before, after, newcomers)
    and pairs_up(after, newcomers)
    and brings_in_at_ends(before, after)
    and keeps_leavers_apart(before, after)
    and after.leavers.size == 0
}

spec fn is_in(couple: Couple, name: Str) -> Bool { couple.lark == name or couple.robin == name }

// These two players are in the two couples of one set.
spec fn are_neighbors(lines: Lines, one: Str, other: Str) -> Bool {
  any at, couple in lines.couples {
    is_in(couple, one)
      and lines.neighbors_of(at) is some(next)
      and is_in(lines.couples[next], other)
  }
}

pub spec fn nobody_meets_again(before: Lines, after: Lines) -> Bool {
  every one: Text {
    every other: Text {
      not (are_neighbors(before, one, other) and are_neighbors(after, one, other))
    }
  }
}

// Players who give up their places and come straight back in don't meet the same neighbors.
pub proof fn leaving_repeats_no_meeting(
  before: Lines,
  vacated: Lines,
  after: Lines,
  leaving: [Text],
  newcomers: [Text],
) {
  require only_replaces_each(before, vacated, leaving) and has_moved_on(vacated, after, newcomers)
  require every name: Text { places_of(after.couples, name) <= 1 }
  claim nobody_meets_again(before, after)

  prove every name: Text { has_one_couple(after.couples, name) } by {
    one_place_is_one_couple(after.couples, name)
  }

  // A player who had a place is either in the same couple, or a leaver and so opposite stand-ins.
  prove every name: Text {
    every from, was in before.couples {
      every now in after.couples {
        if is_in(was, name) and is_in(now, name) {
          if leaving.has(name) {
            has_leaver(vacated, now)
          } else {
            carries_on(vacated.couples[from], now)
          }
        }
      }
    }
  }

  prove has_new_neighbors(before, after)
}

spec fn has_one_couple(couples: [Couple], name: Str) -> Bool {
  every j in 0..couples.size {
    every i in 0..j { not (is_in(couples[i], name) and is_in(couples[j], name)) }
  }
}

proof fn one_place_is_one_couple(couples: [Couple], name: Str) {
  require places_of(couples, name) <= 1
  claim has_one_couple(couples, name)
  decreases couples.size

  if couples.size > 0 { one_place_is_one_couple(couples[..couples.size - 1], name) }
}

// Gets ready for the next time through the tune.
pub fn Lines.move_on(edit self, newcomers: [Text]) {
  claim has_moved_on(old self, self, newcomers)

  (fresh, returning) = split_off_leavers(newcomers, @leavers)
  @leavers.clear()
  @progress()
  @close_up()
  @admit(fresh)

  // The prover needs the rule a part at a time, both before the leavers come back and after.
  prove has_new_neighbors(old self, self)
  prove is_in_danced_order(old self, self)
  prove keeps_players(old self, self)
  prove seats_just(old self, self, fresh)
  prove brings_in_at_ends(old self, self)
  prove every couple in @couples { not has_leaver(old self, couple) }
  @readmit(returning)
  prove has_new_neighbors(old self, self)
  prove is_in_danced_order(old self, self)
  prove keeps_players(old self, self)
  prove seats_just(old self, self, newcomers)
  prove brings_in_at_ends(old self, self)
  prove keeps_leavers_apart(old self, self)
  prove pairs_up(self, fresh)
  prove pairs_up(self, newcomers)
}

// Returns the pairs of newcomers that have no leaver, and then those that have one.
fn split_off_leavers(newcomers: [Text], leavers: [Text]) -> (List<Text>, List<Text>) {
  claim every name: Text {
    result.0.count_of(name) + result.1.count_of(name) == newcomers.count_of(name)
  }

  claim every name in result.0 { not leavers.has(name) }
  claim every lark: Text {
    every robin: Text {
      if has_pair(newcomers, lark, robin) {
        has_pair(result.0, lark, robin) or has_pair(result.1, lark, robin)
      }
    }
  }

  var fresh = List<Text>(), returning = List<Text>(), rest = newcomers
  while not rest.is_empty() {
    invariant every name: Text {
      fresh.count_of(name) + returning.count_of(name) + rest.count_of(name)
        == newcomers.count_of(name)
    }

    invariant rest.is_empty() or (fresh.size % 2 == 0 and returning.size % 2 == 0)
    invariant every lark: Text {
      every robin: Text {
        if has_pair(newcomers, lark, robin) {
          has_pair(fresh, lark, robin)
            or has_pair(returning, lark, robin)
            or has_pair(rest, lark, robin)
        }
      }
    }

    pair = rest.first_items(2)
    rest = rest[pair.size..]
    if pair.any(name => leavers.has(name)) { returning.extend(pair) } else { fresh.extend(pair) }
  }

  (fresh, returning)
}

// Records what the dance has done, and forms the new sets.
fn Lines.progress(edit self) {
  claim @couples.size == old @couples.size and @next_id == old @next_id
  claim has_new_neighbors(old self, self) and keeps_players(old self, self)
  claim seats_just(old self, self, [])
  claim every at, couple in @couples { couple == (old @couples)[changed_with(old self, at)] }

  // No couple is in a set with the couple that it has just danced with.
  claim every at in 0..@couples.size {
    if @neighbors_of(at) is some(next) {
      (old self).neighbors_of(changed_with(old self, at)) != changed_with(old self, next)
    }
  }

  @couples = List.filled_by(@couples.size, at => @couples[@neighbors_of(at) else at])
  @is_head_out = not @is_head_out
  prove seats_just(old self, self, []) by {
    prove every name: Text { places_of(@couples, name) == places_of(old @couples, name) } by {
      changing_keeps_places(old self, @couples, name, @couples.size)
    }
  }
}

// Cutting the lines here splits no set.
spec fn is_between_sets(lines: Lines, at: Int) -> Bool {
  0 <= at <= lines.couples.size
    and (at == 0 or at == lines.couples.size or (at % 2 == 1) == lines.is_head_out)
}

// Changing over within each set seats the same players, taking one set at a time up to `end`.
proof fn changing_keeps_places(before: Lines, after: [Couple], name: Str, end: Int) {
  require after.size == before.couples.size and is_between_sets(before, end)
  require every at, couple in after { couple == before.couples[changed_with(before, at)] }
  claim places_of(after[..end], name) == places_of(before.couples[..end], name)
  decreases end

  if end > 0 {
    start = changed_with(before, end - 1)
    changing_keeps_places(before, after, name, start)
    if start < end - 1 {
      prove after[..end] == after[..start] + [after[start], after[end - 1]]
      prove before.couples[..end] == before.couples[..start] + [after[end - 1], after[start]]
    }
  }
}

// Each couple that's left is as it was, in the same order, and in a set with the same couple.
spec fn keeps_sets(before: Lines, after: Lines) -> Bool {
  after.couples.all(now => before.couples.has(now)) and every from, was in before.couples {
    every to, now in after.couples {
      if now.id == was.id { neighbors_id(after, to) == neighbors_id(before, from) }
    } and every above in before.couples[..from] { is_above(after, above.id, was.id) }
  }
}

// Sends home each set, or couple standing out, that is all stand-ins. That changes nobody's
// neighbors, and it stops the lines from growing without end as players come and go.
fn Lines.close_up(edit self) {
  claim keeps_sets(old self, self) and @next_id == old @next_id
  claim keeps_players(old self, self) and seats_just(old self, self, [])

  var end = @couples.size
  while end > 0 {
    invariant is_between_sets(self, end)
    invariant keeps_sets(old self, self) and @next_id == old @next_id

    start = @neighbors_of(end - 1) else end - 1
    is_spare = not @couples[start..end].any(couple => couple.has_players())
    if is_spare and @couples.size - (end - start) >= min_couples {
      @couples.remove_range(start, end)
      if start == 0 { @is_head_out = false }
    }

    end = start
  }
}

// The couples of `before` are side by side in the same sets, below any one that has come in at the
// head. The couples at either side of them are new.
spec fn only_adds_at_ends(before: Lines, after: Lines) -> Bool {
  head = Int(before.is_head_out) - Int(after.is_head_out)
  head >= 0
    and after.couples.size >= head + before.couples.size
    and after.next_id >= before.next_id
    and every at, now in after.couples {
      if head <= at < head + before.couples.size {
        carries_on(before.couples[at - head], now)
      } else {
        now.id >= before.next_id
      }
    }
}

// Newcomers come in at the ends, in such a way that they all dance at once.
fn Lines.admit(edit self, newcomers: [Text]) {
  proved require @leavers.is_empty()
  claim only_adds_at_ends(old self, self)
  claim keeps_players(old self, self)
  claim seats_just(old self, self, newcomers)
  claim brings_in_at_ends(old self, self)
  claim pairs_up(self, newcomers)

  var rest = newcomers
  for end in [0, @couples.size - 1] {
    invariant rest.is_prefix_of(newcomers) and rest.size / 2 == newcomers.size / 2
    invariant brings_in_at_ends(old self, self)
    invariant every name: Text {
      places_of(@couples, name) + rest.count_of(name)
        == places_of(old @couples, name) + newcomers.count_of(name)
    }

    if rest.size % 2 == 1 and @offer_partner(end, rest[rest.size - 1]) {
      rest = rest[..rest.size - 1]
    }
  }

  if @is_head_out and not rest.is_empty() {
    last_pair = (rest.size - 1) / 2 * 2
    @couples.insert(0, @new_couple(rest[last_pair..]))
    @is_head_out = false
    rest = rest[..last_pair]
  }

  if rest.is_empty() { return }

  // If a stand-in couple has to make up the sets, it goes first, so that the last of the newcomers
  // are at the very foot, with the whole hall ahead of them.
  is_foot_out = @neighbors_of(@couples.size - 1) is none
  if is_foot_out == (rest.size.ceil_div(2) % 2 == 0) { @couples.push(@new_couple([])) }
  while not rest.is_empty() {
    invariant only_adds_at_ends(old self, self)
    invariant pairs_up_but(self, newcomers, rest)
    invariant not @is_head_out and (@couples.size + rest.size.ceil_div(2)) % 2 == 0
    invariant every at, couple in @couples {
      if has_newcomer(old self, couple) { is_at_an_end(old self, self, at) }
    }

    invariant every name: Text {
      places_of(@couples, name) + rest.count_of(name)
        == places_of(old @couples, name) + newcomers.count_of(name)
    }

    pair = rest.first_items(2)
    @couples.push(@new_couple(pair))
    rest = rest[pair.size..]
  }
}

// The couples of `before` are as they were. Below them are new ones, and any of those that has a
// player is dancing with new stand-ins.
spec fn only_adds_at_foot(before: Lines, after: Lines) -> Bool {
  after.is_head_out == before.is_head_out
    and after.couples.size >= before.couples.size
    and after.next_id >= before.next_id
    and every at, now in after.couples {
      if at < before.couples.size {
        now == before.couples[at]
      } else {
        now.id >= before.next_id
          and (not now.has_players()
            or (at > before.couples.size
              and after.neighbors_of(at) == at - 1
              and not after.couples[at - 1].has_players()))
      }
    }
}

// Each pair comes in at the foot, opposite stand-ins of its own.
fn Lines.readmit(edit self, returning: [Text]) {
  proved require @leavers.is_empty()
  claim only_adds_at_foot(old self, self) and @leavers.is_empty()
  claim seats_just(old self, self, returning) and pairs_up(self, returning)

  if returning.is_empty() { return }
  if @neighbors_of(@couples.size - 1) is none { @couples.push(@new_couple([])) }
  var rest = returning
  while not rest.is_empty() {
    invariant only_adds_at_foot(old self, self) and (@couples.size % 2 == 1) == @is_head_out
    invariant pairs_up_but(self, returning, rest)
    invariant every name: Text {
      places_of(@couples, name) + rest.count_of(name)
        == places_of(old @couples, name) + returning.count_of(name)
    }

    pair = rest.first_items(2)
    @couples.push(@new_couple([]))
    @couples.push(@new_couple(pair))
    rest = rest[pair.size..]
  }
}

// Gives a newcomer a stand-in's place in this couple, if that's beside a player who's about to
// dance.
fn Lines.offer_partner(edit self, at: Int, name: Str) -> Bool {
  proved require @leavers.is_empty()

  if @neighbors_of(at) is none { return false }
  edit couple = @couples[at]
  match (couple.lark is none, couple.robin is none) {
    (true, false) => couple.lark = name
    (false, true) => couple.robin = name
    else => return false
  }

  true
}

fn Lines.new_couple(edit self, names: [Text]) -> Couple {
  proved require names.size <= 2
  claim every name: Text { places_of([result], name) == names.count_of(name) }

  @next_id += 1
  Couple { id: @next_id - 1, lark: names.get(0), robin: names.get(1) }
}
