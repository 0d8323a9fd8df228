// What leaving a change out does to the frog, and to the other changes.
import ./change { Change }
import ./note { Note }
import ./tune { Tune }
import ./writing { left_beside, remains_of, written_over }

// The change may have been making room for other notes. The note that stays is written over those.
pub fn frog_without(frog: Tune, change: Change) -> Tune {
  claim every kept: Note { result.has(kept) == is_in_frog_without(kept, frog, change) }

  var rest = frog
  if change.given() is some(note) { rest.remove(note) }
  if change.taken() is some(note) { written_over(rest, note) } else { rest }
}

pub spec fn is_in_frog_without(kept: Note, frog: Tune, change: Change) -> Bool {
  match change {
    :add(added) => frog.has(kept) and kept != added
    :remove(stays) => kept == stays
      or any other: Note { frog.has(other) and remains_of(kept, other, stays) }
    :shift(stays, shifted) => kept == stays or any other: Note {
      frog.has(other) and other != shifted and remains_of(kept, other, stays)
    }
  }
}

// The same change, with its new note cut back as the frog's is. Returns none if that's covered.
pub fn cut_back(change: Change, left_out: Change) -> Change? {
  claim if not change.waits_for(left_out) { result == change }

  stays = left_out.taken() else return change
  match change {
    :add(note) => Change.add(try left_beside(note, stays))
    :remove(_) => change
    :shift(from, to) => Change.shift(from, try left_beside(to, stays))
  }
}
