// The terms that the claims on the lines are written in. None of this runs.
part of lines

// Who stands where

spec fn is_in(couple: Couple, name: Str) -> Bool { couple.lark == name or couple.robin == name }

// How many places this player has.
pub spec fn places_of(couples: [Couple], name: Str) -> Int {
  couples.count(couple => couple.lark == name) + couples.count(couple => couple.robin == name)
}

pub spec fn are_partners(lines: Lines, lark: Str, robin: Str) -> Bool {
  any couple in lines.couples { couple.lark == lark and couple.robin == robin }
}

// These two players are in the two couples of one set.
spec fn are_neighbors(lines: Lines, one: Str, other: Str) -> Bool {
  any at, couple in lines.couples {
    is_in(couple, one)
      and lines.neighbors_of(at) is some(next)
      and is_in(lines.couples[next], other)
  }
}

// The id of the couple that this one is in a set with.
spec fn neighbors_id(lines: Lines, at: Int) -> Int? {
  if 0 <= at < lines.couples.size and lines.neighbors_of(at) is some(other) {
    lines.couples[other].id
  } else {
    none
  }
}

// Where the couple that is now at `at` stood before the lines progressed, and the other way round.
spec fn changed_with(before: Lines, at: Int) -> Int { before.neighbors_of(at) else at }

// Cutting the lines here splits no set.
spec fn is_between_sets(lines: Lines, at: Int) -> Bool {
  0 <= at <= lines.couples.size
    and (at == 0 or at == lines.couples.size or (at % 2 == 1) == lines.is_head_out)
}

// Giving up a place

// These are the same lines, except that if `name` had a place, a stand-in has it and they're a
// leaver.
pub spec fn only_replaces(before: Lines, after: Lines, name: Str) -> Bool {
  after.is_head_out == before.is_head_out
    and after.couples.size == before.couples.size
    and after.leavers
      == before.leavers + (if places_of(before.couples, name) > 0 { [name] } else { [] })
    and every at, was in before.couples {
      after.couples[at].id == was.id
        and after.couples[at].lark == (if was.lark == name { none } else { was.lark })
        and after.couples[at].robin == (if was.robin == name { none } else { was.robin })
    }
}

// As only_replaces, for each of several players.
pub spec fn only_replaces_each(before: Lines, after: Lines, names: [Text]) -> Bool {
  after.is_head_out == before.is_head_out
    and after.couples.size == before.couples.size
    and after.next_id == before.next_id
    and every name: Text {
      after.leavers.has(name)
          == (before.leavers.has(name) or (names.has(name) and places_of(before.couples, name) > 0))
        and places_of(after.couples, name)
          == (if names.has(name) { 0 } else { places_of(before.couples, name) })
    }
    and every at, was in before.couples {
      after.couples[at].id == was.id
        and after.couples[at].lark == unless_among(was.lark, names)
        and after.couples[at].robin == unless_among(was.robin, names)
    }
}

spec fn unless_among(player: Text?, names: [Text]) -> Text? {
  if player is some(name) and names.has(name) { none } else { player }
}

// Moving on to the next time through

pub spec fn has_moved_on(before: Lines, after: Lines, newcomers: [Text]) -> Bool {
  has_new_neighbors(before, after)
    and is_in_danced_order(before, after)
    and keeps_players(before, after)
    and seats_just(before, after, newcomers)
    and pairs_up(after, newcomers)
    and brings_in_at_ends(before, after)
    and keeps_leavers_apart(before, after)
    and after.leavers.size == 0
}

// No couple is in a set with the couple that it has just danced with, or stands out twice running.
spec fn has_new_neighbors(before: Lines, after: Lines) -> Bool {
  every from, was in before.couples {
    every to, now in after.couples {
      if now.id == was.id { neighbors_id(after, to) != neighbors_id(before, from) }
    }
  }
}

// The couples that stay are in the order that the dance left them in.
spec fn is_in_danced_order(before: Lines, after: Lines) -> Bool {
  every a, upper in before.couples {
    every b, lower in before.couples {
      if changed_with(before, a) < changed_with(before, b) { is_above(after, upper.id, lower.id) }
    }
  }
}

// If both of these couples are in the lines, the first is nearer the band.
spec fn is_above(lines: Lines, upper_id: Int, lower_id: Int) -> Bool {
  every i, upper in lines.couples {
    every j, lower in lines.couples {
      if upper.id == upper_id and lower.id == lower_id { i < j }
    }
  }
}

spec fn keeps_players(before: Lines, after: Lines) -> Bool {
  every was in before.couples {
    (was.lark is none and was.robin is none) or any now in after.couples { carries_on(was, now) }
  }
}

// It's the same couple, and any player that it had is still in their role.
spec fn carries_on(was: Couple, now: Couple) -> Bool {
  now.id == was.id
    and (was.lark is none or now.lark == was.lark)
    and (was.robin is none or now.robin == was.robin)
}

// Each newcomer has one more place, and nobody else has gained or lost one.
spec fn seats_just(before: Lines, after: Lines, newcomers: [Text]) -> Bool {
  every name: Text {
    places_of(after.couples, name) == places_of(before.couples, name) + newcomers.count_of(name)
  }
}

// The newcomers are partners two by two, with the first of each pair as the lark.
spec fn pairs_up(lines: Lines, newcomers: [Text]) -> Bool {
  every lark: Text {
    every robin: Text {
      if has_pair(newcomers, lark, robin) { are_partners(lines, lark, robin) }
    }
  }
}

// Taking these names two at a time, one of the pairs is this one.
pub spec fn has_pair(names: [Text], lark: Str, robin: Str) -> Bool {
  any at in 0..names.size - 1 { at % 2 == 0 and names[at] == lark and names[at + 1] == robin }
}

// Anyone who had no place before is at an end of the lines, and dances at once.
spec fn brings_in_at_ends(before: Lines, after: Lines) -> Bool {
  every at, couple in after.couples {
    if has_newcomer(before, couple) {
      is_at_an_end(before, after, at) and after.neighbors_of(at) is not none
    }
  }
}

spec fn has_newcomer(before: Lines, couple: Couple) -> Bool {
  (couple.lark is some(lark) and places_of(before.couples, lark) == 0)
    or (couple.robin is some(robin) and places_of(before.couples, robin) == 0)
}

// Only new couples, if any, stand between this couple and one end of the lines.
spec fn is_at_an_end(before: Lines, after: Lines, at: Int) -> Bool {
  every i, couple in after.couples { i >= at or couple.id >= before.next_id }
    or every i, couple in after.couples { i <= at or couple.id >= before.next_id }
}

// A player who has left and come back is opposite stand-ins, so they meet nobody a second time.
spec fn keeps_leavers_apart(before: Lines, after: Lines) -> Bool {
  every at, couple in after.couples {
    if has_leaver(before, couple) and after.neighbors_of(at) is some(other) {
      after.couples[other].lark is none and after.couples[other].robin is none
    }
  }
}

spec fn has_leaver(before: Lines, couple: Couple) -> Bool {
  (couple.lark is some(lark) and before.leavers.has(lark))
    or (couple.robin is some(robin) and before.leavers.has(robin))
}

pub spec fn nobody_meets_again(before: Lines, after: Lines) -> Bool {
  every one: Text {
    every other: Text {
      not (are_neighbors(before, one, other) and are_neighbors(after, one, other))
    }
  }
}

// The separate steps of moving on

// Each couple that's left is as it was, in the same order, and in a set with the same couple.
spec fn keeps_sets(before: Lines, after: Lines) -> Bool {
  after.couples.all(now => before.couples.has(now)) and every from, was in before.couples {
    every to, now in after.couples {
      if now.id == was.id { neighbors_id(after, to) == neighbors_id(before, from) }
    } and every above in before.couples[..from] { is_above(after, above.id, was.id) }
  }
}

// The couples of `before` are side by side in the same sets, below any one that has come in at the
// head. The couples at either side of them are new.
spec fn only_adds_at_ends(before: Lines, after: Lines) -> Bool {
  head = Int(before.is_head_out) - Int(after.is_head_out)
  head >= 0
    and after.couples.size >= head + before.couples.size
    and after.next_id >= before.next_id
    and every at, now in after.couples {
      if head <= at < head + before.couples.size {
        carries_on(before.couples[at - head], now)
      } else {
        now.id >= before.next_id
      }
    }
}

// The couples of `before` are as they were. Below them are new ones, and any of those that has a
// player is dancing with new stand-ins.
spec fn only_adds_at_foot(before: Lines, after: Lines) -> Bool {
  after.is_head_out == before.is_head_out
    and after.couples.size >= before.couples.size
    and after.next_id >= before.next_id
    and every at, now in after.couples {
      if at < before.couples.size {
        now == before.couples[at]
      } else {
        now.id >= before.next_id
          and (not now.has_players()
            or (at > before.couples.size
              and after.neighbors_of(at) == at - 1
              and not after.couples[at - 1].has_players()))
      }
    }
}

// Each pair of newcomers are partners, unless they're among the rest, who have yet to come in.
spec fn pairs_up_but(lines: Lines, newcomers: [Text], rest: [Text]) -> Bool {
  every lark: Text {
    every robin: Text {
      if has_pair(newcomers, lark, robin) {
        are_partners(lines, lark, robin) or has_pair(rest, lark, robin)
      }
    }
  }
}
