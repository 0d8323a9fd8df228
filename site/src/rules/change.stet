// A change is one edit to one note, and is all that lies between two neighboring stages.
import ./note { Note, step_count }
import ./tune { Tune }

// A shift moves a note by at most a fifth, and its start and its length by at most two beats.
const semitones_in_a_fifth = 7
const steps_in_two_beats = 4

// At worst, a note is removed and another added at every step.
pub const most_changes = 2 * step_count

pub type Change = add(Note) | remove(Note) | shift(from: Note, to: Note)

// The note that the change takes out of a tune.
pub fn Change.taken(self) -> Note? {
  match self {
    :add(_) => none
    :remove(note) | :shift(note, _) => note
  }
}

// The note that the change puts into a tune.
pub fn Change.given(self) -> Note? {
  match self {
    :remove(_) => none
    :add(note) | :shift(_, note) => note
  }
}

// Where the note starts before the change, or where a new one goes.
pub fn Change.start(self) -> Int {
  match self {
    :add(note) | :remove(note) | :shift(note, _) => note.start
  }
}

// Two notes are related if they're near enough for one to be heard as a shift of the other.
pub fn are_related(a: Note, b: Note) -> Bool {
  (a.pitch - b.pitch).abs() <= semitones_in_a_fifth
    and (a.start - b.start).abs() <= steps_in_two_beats
    and (a.length - b.length).abs() <= steps_in_two_beats
}

// A shift changes something, but by no more than a fifth, which is seven semitones, or two beats,
// which are four steps. This has its own numbers, so that it holds `are_related` to them.
pub spec fn is_small(change: Change) -> Bool {
  :shift(from, to) = change else return true
  from != to
    and -7 <= to.pitch - from.pitch <= 7
    and -4 <= to.start - from.start <= 4
    and -4 <= to.length - from.length <= 4
}

// A change has to wait for another if its new note needs time that the other's old note still
// holds.
pub fn Change.waits_for(self, other: Change) -> Bool {
  @given() is some(arriving) and other.taken() is some(leaving) and arriving.overlaps(leaving)
}

pub spec fn may_precede(first: Change, second: Change) -> Bool {
  not first.waits_for(second)
    and (first.taken() is none or first.taken() != second.taken())
    and (first.given() is none or first.given() != second.given())
}

// No change comes before one that it waits for, and no note is taken or given twice.
pub spec fn are_in_safe_order(changes: [Change]) -> Bool {
  every later in 0..changes.size {
    every earlier in 0..later { may_precede(changes[earlier], changes[later]) }
  }
}

pub spec fn any_takes(changes: [Change], note: Note) -> Bool {
  any change in changes { change.taken() == note }
}

pub spec fn any_gives(changes: [Change], note: Note) -> Bool {
  any change in changes { change.given() == note }
}

// The changes take just the notes that only `from` has, and give just those that only `to` has.
pub spec fn connect(changes: [Change], from: Tune, to: Tune) -> Bool {
  every note: Note {
    any_takes(changes, note) == (from.has(note) and not to.has(note))
      and any_gives(changes, note) == (to.has(note) and not from.has(note))
  }
}
