// The two long lines: who stands where, and how that changes from one time through the tune to the
// next, which `move_on` sets out. The parts only have what the claims and their proofs need.
part lines_spec, lines_lemmas

// Stand-ins make the lines up to this length, so that there's always someone new to meet.
pub const min_couples = 6

pub type Role = lark | robin

// Each role has a player's name, or none for a stand-in. `id` follows a couple along the hall.
pub data Couple { id: Int, lark: Text? = none, robin: Text? = none }

pub fn Couple.player(self, role: Role) -> Str? {
  if role is :lark { @lark } else { @robin }
}

fn Couple.has_players(self) -> Bool { @lark is not none or @robin is not none }

// A dancer's place in the lines. Couples are counted from the band's end, which is the head.
pub data Seat { couple: Int, role: Role }

// Couples dance in sets of two, counted from the head, or from the second couple if the head one is
// standing out. A couple that is left over at the foot stands out too.
pub type Lines {
  pub readonly couples: List<Couple>,
  pub readonly is_head_out: Bool = false,
  next_id: Int,
  leavers: List<Text> = [],  // Those who have given up a place during this time through.
}
  claim @couples.size >= min_couples
  // No two couples have the same id, so claims can follow a couple by it.
  claim every couple in @couples { 0 <= couple.id < @next_id }
  claim every j in 0..@couples.size {
    every i in 0..j { @couples[i].id != @couples[j].id }
  }
  claim every name in @leavers { places_of(@couples, name) == 0 }

pub fn Lines.new() -> Lines {
  Lines { couples: List.filled_by(min_couples, id => Couple { id }), next_id: min_couples }
}

// Returns the position of the other couple in this one's set, or none if it's standing out.
pub fn Lines.neighbors_of(self, couple: Int) -> Int? {
  require 0 <= couple < @couples.size
  claim never panics
  claim if result is some(other) { 0 <= other < @couples.size and (other - couple).abs() == 1 }

  // Only a couple at an end stands out.
  claim if result is none { couple == 0 or couple == @couples.size - 1 }

  other = if (couple % 2 == 1) == @is_head_out { couple + 1 } else { couple - 1 }
  if 0 <= other < @couples.size { other } else { none }
}

pub fn Lines.seat_of(self, name: Str) -> Seat? {
  couple = try @couples.find_where(each => each.lark == name or each.robin == name)
  Seat { couple, role: if @couples[couple].lark == name { :lark } else { :robin } }
}

// Returns none if this player has no place, or is beside a stand-in.
pub fn Lines.partner_of(self, name: Str) -> Str? {
  seat = try @seat_of(name)
  @couples[seat.couple].player(if seat.role is :lark { :robin } else { :lark })
}

// Returns the players in the couples from `start` up to `end`.
pub fn Lines.players_in(self, start: Int, end: Int) -> List<Text> {
  var names = List<Text>()
  for couple in @couples[start..end] {
    for role in Role.all {
      if couple.player(role) is some(name) { names.push(name) }
    }
  }

  names
}

pub fn Lines.stand_in_for(edit self, name: Str) {
  claim only_replaces(old self, self, name)
  claim every other: Text {
    places_of(@couples, other) == if other == name { 0 } else { places_of(old @couples, other) }
  }

  if @seat_of(name) is not none { @leavers.push(name) }
  for edit couple in @couples {
    if couple.lark == name { couple.lark = none }
    if couple.robin == name { couple.robin = none }
  }
}

// Returns these lines as they would be if each of these players gave up any place that they have.
pub fn Lines.without(take self, names: [Text]) -> Lines {
  claim only_replaces_each(old self, result, names)

  for at, name in names {
    invariant only_replaces_each(old self, self, names[..at])

    @stand_in_for(name)
  }

  self
}

// Gets ready for the next time through the tune.
pub fn Lines.move_on(edit self, newcomers: [Text]) {
  claim has_moved_on(old self, self, newcomers)

  (fresh, returning) = split_off_leavers(newcomers, @leavers)
  @leavers.clear()
  @progress()
  @close_up()
  @admit(fresh)

  // The prover needs the rule a part at a time, both before the leavers come back and after.
  prove has_new_neighbors(old self, self)
  prove is_in_danced_order(old self, self)
  prove keeps_players(old self, self)
  prove seats_just(old self, self, fresh)
  prove brings_in_at_ends(old self, self)
  prove every couple in @couples { not has_leaver(old self, couple) }
  @readmit(returning)
  prove has_new_neighbors(old self, self)
  prove is_in_danced_order(old self, self)
  prove keeps_players(old self, self)
  prove seats_just(old self, self, newcomers)
  prove brings_in_at_ends(old self, self)
  prove keeps_leavers_apart(old self, self)
  prove pairs_up(self, fresh)
  prove pairs_up(self, newcomers)
}

// Returns the pairs of newcomers that have no leaver, and then those that have one.
fn split_off_leavers(newcomers: [Text], leavers: [Text]) -> (List<Text>, List<Text>) {
  claim every name: Text {
    result.0.count_of(name) + result.1.count_of(name) == newcomers.count_of(name)
  }

  claim every name in result.0 { not leavers.has(name) }
  claim every lark: Text {
    every robin: Text {
      if has_pair(newcomers, lark, robin) {
        has_pair(result.0, lark, robin) or has_pair(result.1, lark, robin)
      }
    }
  }

  var fresh = List<Text>(), returning = List<Text>(), rest = newcomers
  while not rest.is_empty() {
    invariant every name: Text {
      fresh.count_of(name) + returning.count_of(name) + rest.count_of(name)
        == newcomers.count_of(name)
    }

    invariant rest.is_empty() or (fresh.size % 2 == 0 and returning.size % 2 == 0)
    invariant every lark: Text {
      every robin: Text {
        if has_pair(newcomers, lark, robin) {
          has_pair(fresh, lark, robin)
            or has_pair(returning, lark, robin)
            or has_pair(rest, lark, robin)
        }
      }
    }

    pair = rest.first_items(2)
    rest = rest[pair.size..]
    if pair.any(name => leavers.has(name)) { returning.extend(pair) } else { fresh.extend(pair) }
  }

  (fresh, returning)
}

// Records what the dance has done, and forms the new sets.
fn Lines.progress(edit self) {
  claim @couples.size == old @couples.size and @next_id == old @next_id
  claim keeps_players(old self, self)
  claim seats_just(old self, self, [])
  claim every at, couple in @couples { couple == (old @couples)[changed_with(old self, at)] }

  // No couple is in a set with the couple that it has just danced with. The first claim follows
  // couples by id, which is what `move_on` uses, since its later steps shift their positions. The
  // second goes by position alone, so it still checks the rule if `has_new_neighbors` has a slip.
  claim has_new_neighbors(old self, self)
  claim every at in 0..@couples.size {
    if @neighbors_of(at) is some(next) {
      (old self).neighbors_of(changed_with(old self, at)) != changed_with(old self, next)
    }
  }

  @couples = List.filled_by(@couples.size, at => @couples[@neighbors_of(at) else at])
  @is_head_out = not @is_head_out
  prove seats_just(old self, self, []) by {
    prove every name: Text { places_of(@couples, name) == places_of(old @couples, name) } by {
      changing_keeps_places(old self, @couples, name, @couples.size)
    }
  }
}

// Sends home each set, or couple standing out, that is all stand-ins. That changes nobody's
// neighbors, and it stops the lines from growing without end as players come and go.
fn Lines.close_up(edit self) {
  claim keeps_sets(old self, self) and @next_id == old @next_id
  claim keeps_players(old self, self) and seats_just(old self, self, [])

  var end = @couples.size
  while end > 0 {
    invariant is_between_sets(self, end)
    invariant keeps_sets(old self, self) and @next_id == old @next_id

    start = @neighbors_of(end - 1) else end - 1
    is_spare = not @couples[start..end].any(couple => couple.has_players())
    if is_spare and @couples.size - (end - start) >= min_couples {
      @couples.remove_range(start, end)
      if start == 0 { @is_head_out = false }
    }

    end = start
  }
}

// Newcomers come in at the ends, in such a way that they all dance at once.
fn Lines.admit(edit self, newcomers: [Text]) {
  proved require @leavers.is_empty()
  claim only_adds_at_ends(old self, self)
  claim keeps_players(old self, self)
  claim seats_just(old self, self, newcomers)
  claim brings_in_at_ends(old self, self)
  claim pairs_up(self, newcomers)

  unseated = @partner_odd_newcomer(newcomers)
  prove seats_just(old self, self, newcomers[unseated.size..])
  for_the_foot = @admit_at_head(unseated)
  prove brings_in_at_ends(old self, self)
  @admit_at_foot(for_the_foot)
}

// If the last newcomer has nobody to pair up with, they may partner a lone player at either end.
// Returns those who have yet to come in.
fn Lines.partner_odd_newcomer(edit self, newcomers: [Text]) -> [Text] {
  proved require @leavers.is_empty()
  claim result.is_prefix_of(newcomers) and seats_just(old self, self, newcomers[result.size..])

  if newcomers.size % 2 == 0 { return newcomers }
  odd_one = newcomers[newcomers.size - 1]
  is_seated = @offer_partner(0, odd_one) or @offer_partner(@couples.size - 1, odd_one)
  if is_seated { newcomers[..newcomers.size - 1] } else { newcomers }
}

// Gives a newcomer a stand-in's place in this couple, if that's beside a player who's about to
// dance.
fn Lines.offer_partner(edit self, at: Int, name: Str) -> Bool {
  proved require @leavers.is_empty()

  if @neighbors_of(at) is none { return false }
  edit couple = @couples[at]
  match (couple.lark is none, couple.robin is none) {
    (true, false) => couple.lark = name
    (false, true) => couple.robin = name
    else => return false
  }

  true
}

// A couple who would stand out at the head get the last pair of newcomers to dance with. Any pair
// would do, but only the last can be a lone newcomer, so taking it leaves whole pairs for the foot.
// Returns those who have yet to come in.
fn Lines.admit_at_head(edit self, newcomers: [Text]) -> [Text] {
  proved require @leavers.is_empty()
  claim result.is_prefix_of(newcomers) and seats_just(old self, self, newcomers[result.size..])

  if not @is_head_out or newcomers.is_empty() { return newcomers }

  // Each pair starts at an even position, so this rounds the last newcomer's down to one.
  last_pair = (newcomers.size - 1) / 2 * 2
  @couples.insert(0, @new_couple(newcomers[last_pair..]))
  @is_head_out = false
  newcomers[..last_pair]
}

// The pairs come in at the foot, in order, and leave no couple standing out there.
fn Lines.admit_at_foot(edit self, newcomers: [Text]) {
  proved require @leavers.is_empty() and (newcomers.is_empty() or not @is_head_out)
  claim only_adds_at_ends(old self, self) and (old @couples).is_prefix_of(@couples)
  claim seats_just(old self, self, newcomers) and pairs_up(self, newcomers)
  claim newcomers.is_empty() or @couples.size % 2 == 0

  if newcomers.is_empty() { return }

  // If a stand-in couple has to make up the sets, it goes first, so that the last of the newcomers
  // are at the very foot, with the whole hall ahead of them.
  is_foot_out = @neighbors_of(@couples.size - 1) is none
  if is_foot_out == (newcomers.size.ceil_div(2) % 2 == 0) { @couples.push(@new_couple([])) }
  var rest = newcomers
  while not rest.is_empty() {
    invariant only_adds_at_ends(old self, self) and (old @couples).is_prefix_of(@couples)
    invariant pairs_up_but(self, newcomers, rest)
    invariant not @is_head_out and (@couples.size + rest.size.ceil_div(2)) % 2 == 0
    invariant every name: Text {
      places_of(@couples, name) + rest.count_of(name)
        == places_of(old @couples, name) + newcomers.count_of(name)
    }

    pair = rest.first_items(2)
    @couples.push(@new_couple(pair))
    rest = rest[pair.size..]
  }
}

// Each pair comes in at the foot, opposite stand-ins of its own.
fn Lines.readmit(edit self, returning: [Text]) {
  proved require @leavers.is_empty()
  claim only_adds_at_foot(old self, self) and @leavers.is_empty()
  claim seats_just(old self, self, returning) and pairs_up(self, returning)

  if returning.is_empty() { return }
  if @neighbors_of(@couples.size - 1) is none { @couples.push(@new_couple([])) }
  var rest = returning
  while not rest.is_empty() {
    invariant only_adds_at_foot(old self, self) and (@couples.size % 2 == 1) == @is_head_out
    invariant pairs_up_but(self, returning, rest)
    invariant every name: Text {
      places_of(@couples, name) + rest.count_of(name)
        == places_of(old @couples, name) + returning.count_of(name)
    }

    pair = rest.first_items(2)
    @couples.push(@new_couple([]))
    @couples.push(@new_couple(pair))
    rest = rest[pair.size..]
  }
}

fn Lines.new_couple(edit self, names: [Text]) -> Couple {
  proved require names.size <= 2
  claim every name: Text { places_of([result], name) == names.count_of(name) }

  @next_id += 1
  Couple { id: @next_id - 1, lark: names.get(0), robin: names.get(1) }
}
