// Joins neighboring squares into groups.
import ./grid { Neighbors, Square, touches }
import ./survey { Walked }

// Each square after the first touches an earlier one.
pub spec fn is_in_one_piece(group: [Walked], rule: Neighbors) -> Bool {
  group.size > 0 and every i in 1..group.size {
    any j in 0..i { touches(group[j].square, group[i].square, rule) }
  }
}

pub spec fn repeats_no_square(group: [Walked]) -> Bool {
  every i in 0..group.size {
    every j in 0..i { group[j].square != group[i].square }
  }
}

// The groups neither share a square nor touch.
pub spec fn are_apart(first: [Walked], second: [Walked], rule: Neighbors) -> Bool {
  every a in first {
    every b in second {
      a.square != b.square and not touches(a.square, b.square, rule)
    }
  }
}

// Groups are in the order of their first squares, whatever the order of `entries`.
pub fn join(entries: Map<Square, Walked>, rule: Neighbors) -> List<List<Walked>> {
  proved require every square, entry in entries { entry.square == square }
  claim every entry: Walked {
    result.flat_map(group => group).count_of(entry) == entries.values().count_of(entry)
  }

  claim every group in result {
    every entry in group { entries.get(entry.square) == entry }
  }

  claim every group in result { is_in_one_piece(group, rule) and repeats_no_square(group) }
  claim every i in 0..result.size {
    every j in 0..i { are_apart(result[j], result[i], rule) }
  }

  var remaining = copy entries, groups = List<List<Walked>>()
  starts = entries.keys().sorted_by(square => square.sort_key())
  for at, start in starts {
    invariant every square, entry in remaining { entries.get(square) == entry }
    invariant every square, _ in remaining { starts[at..].has(square) }
    invariant every entry: Walked {
      groups.flat_map(group => group).count_of(entry) + remaining.values().count_of(entry)
        == entries.values().count_of(entry)
    }

    invariant every group in groups { is_closed(group, remaining, rule) }

    if remaining.has(start) { groups.push(take_group(edit remaining, start, rule)) }
  }

  groups
}

spec fn is_closed(group: [Walked], remaining: Map<Square, Walked>, rule: Neighbors) -> Bool {
  every entry in group {
    every square, _ in remaining {
      entry.square != square and not touches(entry.square, square, rule)
    }
  }
}

// Each entry of `whole` is in `group` or in `rest`, and they hold nothing else.
spec fn is_split(whole: Map<Square, Walked>, group: [Walked], rest: Map<Square, Walked>) -> Bool {
  (every square, entry in rest { whole.get(square) == entry })
    and (every entry in group {
      whole.get(entry.square) == entry and not rest.has(entry.square)
    })
    and every entry: Walked {
      group.count_of(entry) + rest.values().count_of(entry) == whole.values().count_of(entry)
    }
}

// Removes `start`, and every square that a chain of neighbors leads to from there.
fn take_group(edit remaining: Map<Square, Walked>, start: Square, rule: Neighbors) -> List<Walked> {
  proved require every square, entry in remaining { entry.square == square }
  claim not remaining.has(start)
  claim is_split(old remaining, result, remaining)
  claim is_in_one_piece(result, rule)
  claim repeats_no_square(result)
  claim is_closed(result, remaining, rule)

  first = remaining.swap_remove(start) else panic("a group starts at a remaining square")
  var group: List<Walked> = [first], done = 0
  while done < group.size {
    invariant 0 <= done <= group.size
    invariant is_split(old remaining, group, remaining)
    invariant is_in_one_piece(group, rule)
    invariant repeats_no_square(group)
    invariant is_closed(group[..done], remaining, rule)

    here = group[done].square
    neighbors = here.neighbors(rule)
    for at, neighbor in neighbors {
      invariant done < group.size and group[done].square == here
      invariant is_split(old remaining, group, remaining)
      invariant is_in_one_piece(group, rule)
      invariant repeats_no_square(group)
      invariant is_closed(group[..done], remaining, rule)
      invariant every earlier in neighbors[..at] { not remaining.has(earlier) }

      if remaining.swap_remove(neighbor) is some(entry) {
        proof stays_in_one_piece(group, done, entry, rule)
        group.push(entry)
      }
    }

    done += 1
  }

  group
}

proof fn stays_in_one_piece(group: [Walked], beside: Int, entry: Walked, rule: Neighbors) {
  require is_in_one_piece(group, rule)
  require 0 <= beside < group.size and touches(group[beside].square, entry.square, rule)
  claim is_in_one_piece(group + [entry], rule)
}
