// Leaving a change out: what it does to the frog, the other changes and the pool's stage.
import ./change { Change, are_in_safe_order, may_precede }
import ./growth { Growth }
import ./note { Note }
import ./order { are_same_changes }
import ./tune { Tune }
import ./writing { is_part_of, left_beside, remains_of, written_over }

part proofs/leaving_out

// What comes of it, with all that the listener has to be told. The counts are of the frog's notes,
// apart from the change's own.
pub data Omission { growth: Growth, stage: Int, erased: Int, shortened: Int, is_smoothed: Bool }

// Changes the frog so that a change is no longer needed.
pub fn leave_out(growth: Growth, at: Int, stage: Int) -> Omission {
  require 0 <= at < growth.changes.size and 0 <= stage <= growth.last_stage()
  spec change = growth.changes[at]
  spec new_frog = result.growth.frog
  claim result.growth.tadpole == growth.tadpole and new_frog == frog_without(growth.frog, change)

  // Every other note that's altered is counted, as shortened if the frog still has a part of it.
  claim result.erased == growth.frog.notes().count(note => is_erased(note, change, new_frog))
  claim result.shortened == growth.frog.notes().count(note => is_shortened(note, change, new_frog))

  // The changes that are left or cut short keep their order, unless notes now match another way.
  spec afresh = Growth(growth.tadpole, new_frog)
  spec in_old_order = changes_left(changes_but(growth, at), change, afresh.changes)
  claim result.is_smoothed == not are_same_changes(in_old_order, result.growth.changes)
  claim if result.is_smoothed {
    result.growth == afresh.smoothed()
  } else {
    result.growth.changes == in_old_order
  }

  // While the order is kept, the pool makes no change that it hadn't reached, and takes back none.
  claim 0 <= result.stage <= result.growth.last_stage()
  claim if not result.is_smoothed {
    all_stem_from(result.growth.changes[..result.stage], growth.changes[..stage])
      and all_stem_from(result.growth.changes[result.stage..], growth.changes[stage..])
  }

  // The claims above would share a mistake in the helpers that they call, so the rest say what must
  // never happen without those. The change is off the list and in no stage, and no cream note goes.
  claim not result.growth.changes.has(change)
  claim every tune in result.growth.stages { is_never_made(change, tune) }
  claim every note: Note {
    if growth.tadpole.has(note) and growth.frog.has(note) { new_frog.has(note) }
  }

  // The order is only lost when the listener is told so, and never if just the others are left.
  claim result.is_smoothed or keep_their_order(result.growth.changes, growth.changes)
  claim if are_same_changes(changes_but(growth, at), result.growth.changes) {
    result.growth.changes == changes_but(growth, at)
  }

  claim never panics
  claim terminates

  (left_out, others) = (growth.changes[at], changes_but(growth, at))
  prove if left_out.taken() is some(note) { growth.tadpole.has(note) and not growth.frog.has(note) }
  prove if left_out.given() is some(note) { growth.frog.has(note) and not growth.tadpole.has(note) }
  matched = Growth(growth.tadpole, frog_without(growth.frog, left_out))
  prove if left_out.taken() is some(note) { matched.frog.has(note) }
  prove if left_out.given() is some(note) { not matched.frog.has(note) }

  // No change can need the room of a note that's now in both tunes.
  prove every other in matched.changes { not other.waits_for(left_out) }
  left = changes_left(others, left_out, matched.changes)
  regrown = matched.in_order_or_smoothed(left)
  is_smoothed = regrown.changes != left

  others_made = if at < stage { stage - 1 } else { stage }
  left_made = changes_left(others[..others_made], left_out, matched.changes)
  notes = growth.frog.notes()
  proof order_is_kept(left, others, growth.changes, at)
  proof made_come_first(growth.changes, others, at, stage, matched.changes)
  proof fates_are_true(growth.frog, left_out, regrown.frog)
  Omission {
    growth: regrown,
    stage: if is_smoothed { min(others_made, regrown.last_stage()) } else { left_made.size },
    erased: notes.count(note => fate_of(note, left_out) == :erased),
    shortened: notes.count(note => fate_of(note, left_out) == :shortened),
    is_smoothed,
  }
}

// The change may have been making room for other notes. The note that stays is written over those.
fn frog_without(frog: Tune, change: Change) -> Tune {
  claim every note: Note { result.has(note) == is_in_frog_without(note, frog, change) }

  // In case that definition is wrong: no note is lost but the change's own and those in the way.
  claim every note: Note {
    if frog.has(note) and not result.has(note) {
      change.given() == note or (change.taken() is some(stays) and stays.overlaps(note))
    }
  }

  var rest = frog
  if change.given() is some(note) { rest.remove(note) }
  if change.taken() is some(note) { written_over(rest, note) } else { rest }
}

fn changes_but(growth: Growth, at: Int) -> List<Change> {
  require 0 <= at < growth.changes.size
  claim result == growth.changes[..at] + growth.changes[at + 1..]
  claim are_safe_and_apart(result)

  // Their new notes are apart because they're all the frog's.
  prove every change in growth.changes {
    if change.given() is some(note) { growth.frog.has(note) }
  }

  prove are_safe_and_apart(growth.changes)
  var others = copy growth.changes
  _ = others.remove(at)
  others
}

// The other changes that are still needed, in their old order.
fn changes_left(others: [Change], left_out: Change, needed: [Change]) -> List<Change> {
  claim result
    == others.filter_map(other => cut_back(other, left_out)).filter(cut => needed.has(cut))
  claim keep_their_order(result, others)
  claim if are_safe_and_apart(others) { are_in_safe_order(result) }
  claim if every other in others { needed.has(other) and not other.waits_for(left_out) } {
    result == others
  }

  var left = List<Change>()
  for done, other in others {
    invariant keep_their_order(left, others[..done])
    invariant if are_safe_and_apart(others) {
      are_in_safe_order(left) and every cut in left {
        every later in done..others.size { is_clear_of(cut, others[later]) }
      }
    }

    if cut_back(other, left_out) is some(cut) and needed.has(cut) { left.push(cut) }
  }

  left
}

// The same change, with its new note cut back as the frog's is. Returns none if that's covered.
fn cut_back(change: Change, left_out: Change) -> Change? {
  claim if not change.waits_for(left_out) { result == change }
  claim (result is none)
    == (change.given() is some(note)
      and left_out.taken() is some(stays)
      and stays.start <= note.start
      and note.end() <= stays.end())
  claim if result is some(cut) { stems_from(cut, change) }

  stays = left_out.taken() else return change
  match change {
    :add(note) => Change.add(try left_beside(note, stays))
    :remove(_) => change
    :shift(from, to) => Change.shift(from, try left_beside(to, stays))
  }
}

type Fate = uncounted | shortened | erased

fn fate_of(note: Note, left_out: Change) -> Fate {
  if left_out.given() == note { return :uncounted }
  stays = left_out.taken() else return :uncounted
  rest = left_beside(note, stays) else return :erased
  if rest == note { :uncounted } else { :shortened }
}

spec fn is_in_frog_without(kept: Note, frog: Tune, change: Change) -> Bool {
  match change {
    :add(added) => frog.has(kept) and kept != added
    :remove(stays) => kept == stays
      or any other: Note { frog.has(other) and remains_of(kept, other, stays) }
    :shift(stays, shifted) => kept == stays or any other: Note {
      frog.has(other) and other != shifted and remains_of(kept, other, stays)
    }
  }
}

// The stage still has the note that the change would take, and lacks the one that it would give.
spec fn is_never_made(change: Change, stage: Tune) -> Bool {
  match change {
    :add(added) => not stage.has(added)
    :remove(removed) => stage.has(removed)
    :shift(from, to) => stage.has(from) and not stage.has(to)
  }
}

spec fn is_erased(note: Note, left_out: Change, new_frog: Tune) -> Bool {
  note != left_out.given() and not new_frog.has(note) and not has_part_of(new_frog, note, left_out)
}

spec fn is_shortened(note: Note, left_out: Change, new_frog: Tune) -> Bool {
  note != left_out.given() and not new_frog.has(note) and has_part_of(new_frog, note, left_out)
}

// The tadpole's note that stays doesn't count, though it may have the same pitch.
spec fn has_part_of(new_frog: Tune, note: Note, left_out: Change) -> Bool {
  any part: Note {
    new_frog.has(part) and part != left_out.taken() and is_part_of(part, note)
  }
}

// The later change is the earlier one, though its new note may have been cut short.
spec fn stems_from(later: Change, earlier: Change) -> Bool {
  later.taken() == earlier.taken() and match (later.given(), earlier.given()) {
    (some(part), some(whole)) => is_part_of(part, whole)
    (part, whole) => part == whole
  }
}

// None of the changes that are left is new, and none has got ahead of another.
spec fn keep_their_order(left: [Change], before: [Change]) -> Bool {
  every at, change in left {
    any was_at, was in before {
      stems_from(change, was) and all_stem_from(left[..at], before[..was_at])
    }
  }
}

spec fn all_stem_from(later: [Change], earlier: [Change]) -> Bool {
  every change in later {
    any was in earlier { stems_from(change, was) }
  }
}

// An order like this stays safe however its new notes are cut back.
spec fn are_safe_and_apart(changes: [Change]) -> Bool {
  every later in 0..changes.size {
    every earlier in 0..later { is_clear_of(changes[earlier], changes[later]) }
  }
}

spec fn is_clear_of(first: Change, second: Change) -> Bool {
  may_precede(first, second)
    and not (first.given() is some(a) and second.given() is some(b) and a.overlaps(b))
}
