// Facts about the lines that take a proof of their own. None of this runs.
part of lines

// No couple is in two sets.
pub proof fn neighbors_are_mutual(lines: Lines, at: Int) {
  require 0 <= at < lines.couples.size
  claim if lines.neighbors_of(at) is some(other) { lines.neighbors_of(other) == at }
}

// Players who give up their places and come straight back in don't meet the same neighbors.
pub proof fn leaving_repeats_no_meeting(
  before: Lines,
  vacated: Lines,
  after: Lines,
  leaving: [Text],
  newcomers: [Text],
) {
  require only_replaces_each(before, vacated, leaving) and has_moved_on(vacated, after, newcomers)
  require every name: Text { places_of(after.couples, name) <= 1 }
  claim nobody_meets_again(before, after)

  prove every name: Text { has_one_couple(after.couples, name) } by {
    one_place_is_one_couple(after.couples, name)
  }

  // A player who had a place is either in the same couple, or a leaver and so opposite stand-ins.
  prove every name: Text {
    every from, was in before.couples {
      every now in after.couples {
        if is_in(was, name) and is_in(now, name) {
          if leaving.has(name) {
            has_leaver(vacated, now)
          } else {
            carries_on(vacated.couples[from], now)
          }
        }
      }
    }
  }

  prove has_new_neighbors(before, after)
}

spec fn has_one_couple(couples: [Couple], name: Str) -> Bool {
  every j in 0..couples.size {
    every i in 0..j { not (is_in(couples[i], name) and is_in(couples[j], name)) }
  }
}

proof fn one_place_is_one_couple(couples: [Couple], name: Str) {
  require places_of(couples, name) <= 1
  claim has_one_couple(couples, name)
  decreases couples.size

  if couples.size > 0 { one_place_is_one_couple(couples[..couples.size - 1], name) }
}

// Changing over within each set seats the same players, taking one set at a time up to `end`.
proof fn changing_keeps_places(before: Lines, after: [Couple], name: Str, end: Int) {
  require after.size == before.couples.size and is_between_sets(before, end)
  require every at, couple in after { couple == before.couples[changed_with(before, at)] }
  claim places_of(after[..end], name) == places_of(before.couples[..end], name)
  decreases end

  if end > 0 {
    start = changed_with(before, end - 1)
    changing_keeps_places(before, after, name, start)
    if start < end - 1 {
      prove after[..end] == after[..start] + [after[start], after[end - 1]]
      prove before.couples[..end] == before.couples[..start] + [after[end - 1], after[start]]
    }
  }
}
