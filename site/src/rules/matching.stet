// Matches the notes of two tunes, to find a short list of changes that turns one into the other.
import ./change {
  Change, any_gives, any_takes, are_in_safe_order, are_related, connect, is_small, most_changes,
}
import ./keyboard { height }
import ./note { Note, step_count }
import ./tune { Tune, are_in_sequence }

part proofs/matching

// This is more than the distances of all of a tune's shifts can add up to. So the fewest changes
// win, and distance only breaks a tie.
const cost_of_a_change = 10_000

// A note that both tunes have is matched with itself, and no change touches it.
pub fn changes_between(from: Tune, to: Tune) -> List<Change> {
  claim connect(result, from, to)
  claim are_in_safe_order(result)
  claim every change in result { is_small(change) }
  claim result.size == fewest_changes(only_in(from, to), only_in(to, from), 0, 0) <= most_changes
  claim never panics
  claim terminates

  pair_up(only_in(from, to), only_in(to, from))
}

// Each note that's in just one tune takes a change, and each pair saves one. No other way of
// pairing them saves more than `changes_between` does.
pub proof fn no_pairing_is_shorter(from: Tune, to: Tune, pairs: [(Note, Note)]) {
  require is_pairing(pairs, only_in(from, to), only_in(to, from))
  claim changes_between(from, to).size
    <= only_in(from, to).size + only_in(to, from).size - pairs.size

  fewest_beats(pairs, only_in(from, to), only_in(to, from), 0, 0)
}

// Each pair would make a small shift, and no two pairs cross or share a note.
spec fn is_pairing(pairs: [(Note, Note)], leaving: [Note], arriving: [Note]) -> Bool {
  (every pair in pairs {
    leaving.has(pair.0) and arriving.has(pair.1) and is_small(:shift(pair.0, pair.1))
  })
    and every later in 0..pairs.size {
      every earlier in 0..later {
        pairs[earlier].0.start < pairs[later].0.start
          and pairs[earlier].1.start < pairs[later].1.start
      }
    }
}

fn only_in(tune: Tune, other: Tune) -> List<Note> {
  claim every note: Note { result.has(note) == (tune.has(note) and not other.has(note)) }
  claim are_in_sequence(result) and result.size <= step_count

  tune.notes().filter(note => not other.has(note))
}

// Walks along both lists, as a diff does. Pairs that are made this way never cross, which is why
// there's always an order in which the changes don't collide.
fn pair_up(leaving: [Note], arriving: [Note]) -> List<Change> {
  proved require are_in_sequence(leaving) and are_in_sequence(arriving)
  proved require every note in leaving { not arriving.has(note) }
  proved require leaving.size <= step_count and arriving.size <= step_count
  claim every note: Note { any_takes(result, note) == leaving.has(note) }
  claim every note: Note { any_gives(result, note) == arriving.has(note) }
  claim are_in_safe_order(result)
  claim every change in result { is_small(change) }
  claim result.size == fewest_changes(leaving, arriving, 0, 0)

  choices = best_choices(leaving, arriving)
  var changes = List<Change>(), left = 0, arrived = 0
  while left < leaving.size or arrived < arriving.size {
    invariant 0 <= left <= leaving.size and 0 <= arrived <= arriving.size
    invariant every note: Note { any_takes(changes, note) == leaving[..left].has(note) }
    invariant every note: Note { any_gives(changes, note) == arriving[..arrived].has(note) }
    invariant changes.size + fewest_changes(leaving, arriving, left, arrived)
      == fewest_changes(leaving, arriving, 0, 0)

    change: Change = match choices[left][arrived].kind {
      :remove => :remove(leaving[left])
      :add => :add(arriving[arrived])
      :shift => :shift(leaving[left], arriving[arrived])
    }

    place_rightmost(edit changes, change)
    if change.taken() is not none { left += 1 }
    if change.given() is not none { arrived += 1 }
  }

  changes
}

// Adds a change whose notes lie to the right of all the others'. One that reaches to the left may
// need their room, so it goes last. Any other may be giving them room, so it goes first.
fn place_rightmost(edit changes: List<Change>, change: Change) {
  proved require are_in_safe_order(changes)
  proved require every other in changes {
    ends_before(other.taken(), change.taken()) and ends_before(other.given(), change.given())
  }

  claim are_in_safe_order(changes)
  claim every other in changes { other == change or (old changes).has(other) }
  claim every note: Note {
    any_takes(changes, note) == (any_takes(old changes, note) or change.taken() == note)
      and any_gives(changes, note) == (any_gives(old changes, note) or change.given() == note)
  }

  reaches_left = match change {
    :add(_) => true
    :remove(_) => false
    :shift(from, to) => to.start < from.start
  }

  if reaches_left { changes.push(change) } else { changes.insert(0, change) }
}

spec fn ends_before(first: Note?, second: Note?) -> Bool {
  if first is some(a) and second is some(b) { a.end() <= b.start } else { true }
}

type Kind = add | remove | shift

// What to do next, and the cost of doing that and finishing as cheaply as possible.
data Choice { kind: Kind, cost: Int }

// The choice at [left][arrived] is the best one when that many notes of each list are dealt with.
fn best_choices(leaving: [Note], arriving: [Note]) -> List<List<Choice>> {
  proved require leaving.size <= step_count and arriving.size <= step_count
  claim result.size == leaving.size + 1
  claim every row in result { row.size == arriving.size + 1 }
  claim is_filled_from(0, 0, result, leaving, arriving)

  finished = Choice { kind: :shift, cost: 0 }
  var choices = List.filled(leaving.size + 1, List.filled(arriving.size + 1, finished))
  for left in reverse 0..leaving.size + 1 {
    for arrived in reverse 0..arriving.size + 1 {
      invariant is_filled_from(left, arrived, choices, leaving, arriving)

      var options = List<Choice>()
      (from, to) = (leaving.get(left), arriving.get(arrived))
      if from is some(a) and to is some(b) and are_related(a, b) {
        options.push(choose(:shift, distance(a, b), choices[left + 1][arrived + 1]))
      }

      if from is not none { options.push(choose(:remove, 0, choices[left + 1][arrived])) }
      if to is not none { options.push(choose(:add, 0, choices[left][arrived + 1])) }
      choices[left][arrived] = options.min_by(option => option.cost) else finished
    }
  }

  choices
}

fn choose(kind: Kind, extra_cost: Int, next: Choice) -> Choice {
  Choice { kind, cost: cost_of_a_change + extra_cost + next.cost }
}

// A move in time disturbs a tune most, and a new length disturbs it least. A white key is two
// units of height.
fn distance(a: Note, b: Note) -> Int {
  4 * (a.start - b.start).abs()
    + (height(a.pitch) - height(b.pitch)).abs()
    + (a.length - b.length).abs()
}
