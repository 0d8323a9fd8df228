// Carries out a list of changes one at a time, which gives the stages between two tunes.
import ./change { Change, any_gives, any_takes, are_in_safe_order, connect }
import ./note { Note }
import ./tune { Tune, same_notes_same_tune }

// The later tune lacks the note that the change takes, has the note that it gives, and is otherwise
// the same as the earlier one.
pub spec fn differ_by(earlier: Tune, later: Tune, change: Change) -> Bool {
  every note: Note {
    (earlier.has(note) and not later.has(note)) == (change.taken() == note)
      and (later.has(note) and not earlier.has(note)) == (change.given() == note)
  }
}

// This is `differ_by` for each kind of change, without the helpers that it shares with the code.
pub proof fn changes_do_as_listed(earlier: Tune, later: Tune, change: Change, note: Note) {
  require differ_by(earlier, later, change)

  spec goes = earlier.has(note) and not later.has(note)
  spec comes = later.has(note) and not earlier.has(note)
  claim match change {
    :add(added) => not goes and comes == (note == added)
    :remove(removed) => goes == (note == removed) and not comes
    :shift(from, to) => goes == (note == from) and comes == (note == to)
  }
}

pub fn stages_between(from: Tune, to: Tune, changes: [Change]) -> List<Tune> {
  proved require connect(changes, from, to) and are_in_safe_order(changes)
  claim result.size == changes.size + 1
  claim result[0] == from and result[changes.size] == to
  claim every at, change in changes { differ_by(result[at], result[at + 1], change) }
  claim every stage in result { keeps_shared_notes(stage, from, to) }
  claim every stage in result { is_drawn_from(stage, from, to) }

  var stages: List<Tune> = [from]
  for done, change in changes {
    invariant stages.size == done + 1 and stages[0] == from
    invariant every note: Note {
      stages[done].has(note)
        == (any_gives(changes[..done], note)
          or (from.has(note) and not any_takes(changes[..done], note)))
    }

    invariant every at in 0..done { differ_by(stages[at], stages[at + 1], changes[at]) }

    var next = stages[done]
    if change.taken() is some(note) { next.remove(note) }
    if change.given() is some(note) { next.add(note) }
    stages.push(next)
  }

  proof same_notes_same_tune(stages[changes.size], to)
  stages
}

pub spec fn keeps_shared_notes(stage: Tune, from: Tune, to: Tune) -> Bool {
  every note: Note {
    if from.has(note) and to.has(note) { stage.has(note) }
  }
}

pub spec fn is_drawn_from(stage: Tune, from: Tune, to: Tune) -> Bool {
  every note: Note {
    if stage.has(note) { from.has(note) or to.has(note) }
  }
}
