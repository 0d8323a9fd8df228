// What leaving a change out does to the frog, and to the other changes.
import ./change { Change, are_in_safe_order, may_precede }
import ./note { Note }
import ./tune { Tune }
import ./writing { is_part_of, left_beside, remains_of, written_over }

// The change may have been making room for other notes. The note that stays is written over those.
pub fn frog_without(frog: Tune, change: Change) -> Tune {
  claim every kept: Note { result.has(kept) == is_in_frog_without(kept, frog, change) }
  claim if change.taken() is some(stays) { result.has(stays) }
  claim if change.given() is some(given) and frog.has(given) and change.taken() != given {
    not result.has(given)
  }

  claim every note: Note {
    if frog.has(note)
        and change.given() != note
        and not (change.taken() is some(stays) and stays.overlaps(note)) {
      result.has(note)
    }
  }

  var rest = frog
  if change.given() is some(note) { rest.remove(note) }
  if change.taken() is some(note) { written_over(rest, note) } else { rest }
}

pub spec fn is_in_frog_without(kept: Note, frog: Tune, change: Change) -> Bool {
  match change {
    :add(added) => frog.has(kept) and kept != added
    :remove(stays) => kept == stays
      or any other: Note { frog.has(other) and remains_of(kept, other, stays) }
    :shift(stays, shifted) => kept == stays or any other: Note {
      frog.has(other) and other != shifted and remains_of(kept, other, stays)
    }
  }
}

// The stage still has the note that the change would take, and lacks the one that it would give.
pub spec fn is_never_made(change: Change, stage: Tune) -> Bool {
  match change {
    :add(added) => not stage.has(added)
    :remove(removed) => stage.has(removed)
    :shift(from, to) => stage.has(from) and not stage.has(to)
  }
}

// The other changes that are still needed, in their old order.
pub fn changes_left(others: [Change], left_out: Change, needed: [Change]) -> List<Change> {
  claim result
    == others.filter_map(other => cut_back(other, left_out)).filter(cut => needed.has(cut))
  claim keep_their_order(result, others)
  claim if are_safe_and_apart(others) { are_in_safe_order(result) }
  claim if every other in others { needed.has(other) and not other.waits_for(left_out) } {
    result == others
  }

  var left = List<Change>()
  for done, other in others {
    invariant keep_their_order(left, others[..done])
    invariant if are_safe_and_apart(others) {
      are_in_safe_order(left) and every cut in left {
        every later in done..others.size { is_clear_of(cut, others[later]) }
      }
    }

    if cut_back(other, left_out) is some(cut) and needed.has(cut) { left.push(cut) }
  }

  left
}

// It doesn't matter what order the needed changes come in.
pub proof fn same_are_left(
  others: [Change],
  left_out: Change,
  needed: [Change],
  reordered: [Change],
) {
  require every change: Change { needed.has(change) == reordered.has(change) }
  claim changes_left(others, left_out, needed) == changes_left(others, left_out, reordered)

  filter_same(
    others.filter_map(other => cut_back(other, left_out)),
    cut => needed.has(cut),
    cut => reordered.has(cut),
  )
}

// The later change is the earlier one, though its new note may have been cut short.
pub spec fn stems_from(later: Change, earlier: Change) -> Bool {
  later.taken() == earlier.taken() and match (later.given(), earlier.given()) {
    (some(part), some(whole)) => is_part_of(part, whole)
    (part, whole) => part == whole
  }
}

// None of the changes that are left is new, and none has got ahead of another.
pub spec fn keep_their_order(left: [Change], before: [Change]) -> Bool {
  every at, change in left {
    any was_at, was in before {
      stems_from(change, was) and all_stem_from(left[..at], before[..was_at])
    }
  }
}

pub spec fn all_stem_from(later: [Change], earlier: [Change]) -> Bool {
  every change in later {
    any was in earlier { stems_from(change, was) }
  }
}

// An order like this stays safe however its new notes are cut back.
pub spec fn are_safe_and_apart(changes: [Change]) -> Bool {
  every later in 0..changes.size {
    every earlier in 0..later { is_clear_of(changes[earlier], changes[later]) }
  }
}

pub spec fn is_clear_of(first: Change, second: Change) -> Bool {
  may_precede(first, second)
    and not (first.given() is some(a) and second.given() is some(b) and a.overlaps(b))
}

// The same change, with its new note cut back as the frog's is. Returns none if that's covered.
fn cut_back(change: Change, left_out: Change) -> Change? {
  claim if not change.waits_for(left_out) { result == change }
  claim (result is none)
    == (change.given() is some(note)
      and left_out.taken() is some(stays)
      and stays.start <= note.start
      and note.end() <= stays.end())
  claim if result is some(cut) { stems_from(cut, change) }

  stays = left_out.taken() else return change
  match change {
    :add(note) => Change.add(try left_beside(note, stays))
    :remove(_) => change
    :shift(from, to) => Change.shift(from, try left_beside(to, stays))
  }
}
