// Ways to reorder changes. Whatever they're asked for, they keep the order safe.
import ./change { Change, are_in_safe_order }

part proofs/order

pub spec fn are_same_changes(a: [Change], b: [Change]) -> Bool {
  a.size == b.size and every change in a { b.has(change) } and every change in b { a.has(change) }
}

fn is_ready(change: Change, remaining: [Change]) -> Bool {
  not remaining.any(other => other != change and change.waits_for(other))
}

pub spec fn can_be_followed(wish: [Change], changes: [Change]) -> Bool {
  are_in_safe_order(wish) and are_same_changes(wish, changes)
}

// Follows the order of `wish`, except that a change is held back until there's room for it. Those
// that the wish leaves out come as late as they can.
pub fn following(changes: [Change], wish: [Change]) -> List<Change> {
  proved require are_in_safe_order(changes)
  claim are_in_safe_order(result) and are_same_changes(result, changes)
  claim if can_be_followed(wish, changes) { result == wish }

  var ordered: List<Change> = changes
  for done in 0..changes.size {
    // A safe wish is granted one place at a time.
    invariant if can_be_followed(wish, changes) {
      every at in 0..done { ordered[at] == wish[at] }
    }

    proof if can_be_followed(wish, changes) { next_wish_comes_first(ordered, wish, done) }
    slide(edit ordered, done + most_wanted(ordered[done..], wish), done)
  }

  ordered
}

// If a safe wish has been followed so far, its next change is ready, and no other is wanted as
// much.
proof fn next_wish_comes_first(ordered: [Change], wish: [Change], done: Int) {
  require are_in_safe_order(ordered) and 0 <= done < ordered.size
  require can_be_followed(wish, ordered) and every at in 0..done { ordered[at] == wish[at] }
  claim ordered[done..].has(wish[done]) and is_ready(wish[done], ordered[done..])
  claim every change in ordered[done..] {
    change == wish[done] or rank(wish[done], wish) < rank(change, wish)
  }
}

// In a safe order the first change is always ready, so there's always one to choose.
fn most_wanted(remaining: [Change], wish: [Change]) -> Int {
  proved require not remaining.is_empty() and are_in_safe_order(remaining)
  claim 0 <= result < remaining.size and is_ready(remaining[result], remaining)
  claim every change in remaining {
    if is_ready(change, remaining) { rank(remaining[result], wish) <= rank(change, wish) }
  }

  ranks = remaining.map(change => rank(change, wish))
  var best = 0
  for at, change in remaining {
    if ranks[at] < ranks[best] and is_ready(change, remaining) { best = at }
  }

  best
}

fn rank(change: Change, wish: [Change]) -> Int { wish.find(change) else wish.size }

// Moves one change to `to`, past the nearest that it can pass, and pushes the others along. It only
// stops short if there are no more to pass.
pub fn moved(changes: [Change], from: Int, to: Int) -> List<Change> {
  proved require are_in_safe_order(changes)
  require 0 <= from < changes.size and 0 <= to < changes.size
  claim are_in_safe_order(result) and are_same_changes(result, changes)
  claim if is_free_to_move(changes, from, to) { is_moved(result, changes, from, to) }
  claim is_as_near_as_it_can_be(result, changes[from], to)

  var ordered: List<Change> = changes, place = from
  for at in reverse 0..from {
    // The change has reached `place`, and those that it is pushing lie between there and `at`.
    invariant at <= place <= from and min(from, to) <= place
    invariant ordered[place] == changes[from] and must_stay_ahead(ordered, at, place)
    invariant if is_free_to_move(changes, from, to) {
      place == at and is_moved(ordered, changes, from, place)
    }

    if place <= to { break }
    if not ordered[at + 1..=place].any(pushed => pushed.waits_for(ordered[at])) {
      slide(edit ordered, at, place)
      place -= 1
    }
  }

  if to <= from { return ordered }
  for at in from + 1..changes.size {
    invariant from <= place < at and place <= to
    invariant ordered[place] == changes[from] and must_stay_behind(ordered, place, at)
    invariant if is_free_to_move(changes, from, to) {
      place == at - 1 and is_moved(ordered, changes, from, place)
    }

    if place == to { break }
    if not ordered[place..at].any(pushed => ordered[at].waits_for(pushed)) {
      slide(edit ordered, at, place)
      place += 1
    }
  }

  ordered
}

// The change is at `to`, or else all that lies beyond it on that side has to stay there.
pub spec fn is_as_near_as_it_can_be(changes: [Change], change: Change, to: Int) -> Bool {
  any place in 0..changes.size {
    changes[place] == change
      and (place <= to or must_stay_ahead(changes, 0, place))
      and (place >= to or must_stay_behind(changes, place, changes.size))
  }
}

// Each change from `start` on makes room for the one at `place`, or for another that does.
pub spec fn must_stay_ahead(changes: [Change], start: Int, place: Int) -> Bool {
  every earlier in start..place {
    any later in earlier + 1..=place { changes[later].waits_for(changes[earlier]) }
  }
}

// Each change before `end` waits for the one at `place`, or for another that does.
pub spec fn must_stay_behind(changes: [Change], place: Int, end: Int) -> Bool {
  every later in place + 1..end {
    any earlier in place..later { changes[later].waits_for(changes[earlier]) }
  }
}

// So a change lands where it's dropped whenever some safe order has it there.
pub proof fn no_safe_order_is_nearer(
  changes: [Change],
  at: Int,
  to: Int,
  other: [Change],
  other_at: Int,
) {
  require are_in_safe_order(changes) and can_be_followed(other, changes)
  require 0 <= at < changes.size and 0 <= other_at < other.size and other[other_at] == changes[at]
  require is_as_near_as_it_can_be(changes, changes[at], to)
  claim (at - to).abs() <= (other_at - to).abs()

  if at > to {
    stay_ahead(changes, 0, at, other, other_at)
    pigeonhole(changes[..at], change => change, other[..other_at])
  }

  if at < to {
    stay_behind(changes, at, changes.size, other, other_at)
    pigeonhole(changes[at + 1..], change => change, other[other_at + 1..])
  }
}

// Moves a change past others, when that leaves none of them ahead of one that it waits for.
fn slide(edit changes: List<Change>, from: Int, to: Int) {
  proved require are_in_safe_order(changes)
  proved require 0 <= from < changes.size and 0 <= to < changes.size
  proved require is_free_to_move(changes, from, to)
  claim are_in_safe_order(changes) and are_same_changes(changes, old changes)
  claim is_moved(changes, old changes, from, to)

  change = changes.remove(from)
  changes.insert(to, change)
}

// On its way, the change passes none that it waits for, and none that waits for it.
pub spec fn is_free_to_move(changes: [Change], from: Int, to: Int) -> Bool {
  (every at in to..from { not changes[from].waits_for(changes[at]) })
    and every at in from + 1..=to { not changes[at].waits_for(changes[from]) }
}

// The change has gone from one place to the other, and the rest have kept their order.
pub spec fn is_moved(later: [Change], earlier: [Change], from: Int, to: Int) -> Bool {
  later.size == earlier.size and every at, change in later {
    change
      == earlier[
        if at == to {
          from
        } else if from <= at < to {
          at + 1
        } else if to < at <= from {
          at - 1
        } else {
          at
        }
      ]
  }
}
