// Ways to reorder changes. Whatever they're asked for, they keep the order safe.
import ./change { Change, are_in_safe_order }

pub spec fn are_same_changes(a: [Change], b: [Change]) -> Bool {
  a.size == b.size and every change in a { b.has(change) } and every change in b { a.has(change) }
}

fn is_ready(change: Change, remaining: [Change]) -> Bool {
  not remaining.any(other => other != change and change.waits_for(other))
}

// Follows the order of `wish`, except that a change is held back until there's room for it. Those
// that the wish leaves out come as late as they can.
pub fn following(changes: [Change], wish: [Change]) -> List<Change> {
  proved require are_in_safe_order(changes)
  claim are_in_safe_order(result) and are_same_changes(result, changes)

  var ordered: List<Change> = changes
  for done in 0..changes.size {
    slide(edit ordered, done + most_wanted(ordered[done..], wish), done)
  }

  ordered
}

// In a safe order the first change is always ready, so there's always one to choose.
fn most_wanted(remaining: [Change], wish: [Change]) -> Int {
  proved require not remaining.is_empty() and are_in_safe_order(remaining)
  claim 0 <= result < remaining.size and is_ready(remaining[result], remaining)

  ranks = remaining.map(change => wish.find(change) else wish.size)
  var best = 0
  for at, change in remaining {
    if ranks[at] < ranks[best] and is_ready(change, remaining) { best = at }
  }

  best
}

// Moves one change past those as far as `to`. Any that it can't pass are pushed along ahead of it.
pub fn moved(changes: [Change], from: Int, to: Int) -> List<Change> {
  proved require are_in_safe_order(changes)
  require 0 <= from < changes.size and 0 <= to < changes.size
  claim are_in_safe_order(result) and are_same_changes(result, changes)

  var ordered: List<Change> = changes, place = from
  for at in reverse to..from {
    // The change has reached `place`, and those that it is pushing lie between there and `at`.
    invariant at <= place <= from

    if not ordered[at + 1..=place].any(pushed => pushed.waits_for(ordered[at])) {
      slide(edit ordered, at, place)
      place -= 1
    }
  }

  for at in from + 1..=to {
    if not ordered[place..at].any(pushed => ordered[at].waits_for(pushed)) {
      slide(edit ordered, at, place)
      place += 1
    }
  }

  ordered
}

// Moves a change past others, when that leaves none of them ahead of one that it waits for.
fn slide(edit changes: List<Change>, from: Int, to: Int) {
  proved require are_in_safe_order(changes)
  proved require 0 <= from < changes.size and 0 <= to < changes.size
  proved require every at in to..from { not changes[from].waits_for(changes[at]) }
  proved require every at in from + 1..=to { not changes[at].waits_for(changes[from]) }
  claim are_in_safe_order(changes) and are_same_changes(changes, old changes)

  change = changes.remove(from)
  changes.insert(to, change)
}
