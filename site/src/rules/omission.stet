// What comes of leaving a change out, with all that the listener has to be told.
import ./change { Change }
import ./growth { Growth }
import ./leaving_out {
  all_stem_from, changes_left, is_in_frog_without, keep_their_order, same_are_left,
}
import ./note { Note }
import ./tune { Tune }
import ./writing { is_part_of, left_beside }

part proofs/omission

// The counts are of the frog's notes, apart from the change's own.
pub data Omission { growth: Growth, stage: Int, erased: Int, shortened: Int, is_smoothed: Bool }

pub fn leave_out(growth: Growth, at: Int, stage: Int) -> Omission {
  require 0 <= at < growth.changes.size and 0 <= stage <= growth.last_stage()
  claim result.growth == growth.without(at)

  // Every other note that's altered is counted, as shortened if the frog still has a part of it.
  spec change = growth.changes[at]
  spec new_frog = result.growth.frog
  claim result.erased == growth.frog.notes().count(note => is_erased(note, change, new_frog))
  claim result.shortened == growth.frog.notes().count(note => is_shortened(note, change, new_frog))

  // The order is only lost when the listener is told so.
  claim if result.is_smoothed {
    result.growth == Growth(growth.tadpole, result.growth.frog).smoothed()
  } else {
    keep_their_order(result.growth.changes, growth.changes)
  }

  // While the order is kept, the pool makes no change that it hadn't reached, and takes back none.
  claim 0 <= result.stage <= result.growth.last_stage()
  claim if not result.is_smoothed {
    all_stem_from(result.growth.changes[..result.stage], growth.changes[..stage])
      and all_stem_from(result.growth.changes[result.stage..], growth.changes[stage..])
  }

  claim never panics
  claim terminates

  (left_out, others) = (growth.changes[at], growth.changes_but(at))
  regrown = growth.without(at)
  notes = growth.frog.notes()
  others_made = if at < stage { stage - 1 } else { stage }
  left = changes_left(others, left_out, regrown.changes)
  left_made = changes_left(others[..others_made], left_out, regrown.changes)
  is_smoothed = left != regrown.changes

  spec matched = Growth(growth.tadpole, regrown.frog).changes
  proof same_are_left(others, left_out, regrown.changes, matched)
  proof order_is_kept(left, others, growth.changes, at)
  proof made_come_first(growth.changes, others, at, stage, regrown.changes)
  proof fates_are_true(growth.frog, left_out, regrown.frog)
  Omission {
    growth: regrown,
    stage: if is_smoothed { min(others_made, regrown.last_stage()) } else { left_made.size },
    erased: notes.count(note => fate_of(note, left_out) == :erased),
    shortened: notes.count(note => fate_of(note, left_out) == :shortened),
    is_smoothed,
  }
}

type Fate = uncounted | shortened | erased

fn fate_of(note: Note, left_out: Change) -> Fate {
  if left_out.given() == note { return :uncounted }
  stays = left_out.taken() else return :uncounted
  rest = left_beside(note, stays) else return :erased
  if rest == note { :uncounted } else { :shortened }
}

spec fn is_erased(note: Note, left_out: Change, new_frog: Tune) -> Bool {
  note != left_out.given() and not new_frog.has(note) and not has_part_of(new_frog, note, left_out)
}

spec fn is_shortened(note: Note, left_out: Change, new_frog: Tune) -> Bool {
  note != left_out.given() and not new_frog.has(note) and has_part_of(new_frog, note, left_out)
}

// The tadpole's note that stays doesn't count, though it may have the same pitch.
spec fn has_part_of(new_frog: Tune, note: Note, left_out: Change) -> Bool {
  any part: Note {
    new_frog.has(part) and part != left_out.taken() and is_part_of(part, note)
  }
}
