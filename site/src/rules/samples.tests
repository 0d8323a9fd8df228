// Ways for tests to make tunes, and to shuffle and compare changes.
import random
import ./change { Change }
import ./growth { Growth }
import ./notation
import ./note { Note, Pitch, pitch_count }
import ./tune { Tune }

pub fn tune_of(text: Str) -> Tune { notation.parse(text) else panic("that isn't a tune") }

// The first note of a tune, so `note_of("-:4 C4:2")` starts at step 4.
pub fn note_of(text: Str) -> Note { tune_of(text).notes()[0] }

// A tune that runs the length of the grid. The seed also chooses how busy it is, from 32 short
// notes to a long one or none.
pub fn random_tune(seed: u32) -> Tune {
  var dice = random.new(seed), notes = List<Note>()
  longest_note = [1, 2, 4, 4, 8, 32][dice.below(6)]
  longest_rest = [0, 0, 1, 3, 12][dice.below(5)]
  var step = 0
  loop {
    start = step + dice.below(longest_rest + 1)
    note = Note.on_grid(start, 1 + dice.below(longest_note), dice.below(pitch_count)) else break
    notes.push(note)
    step = note.end()
  }

  Tune.from_notes(notes) else panic("those notes were in sequence")
}

pub fn opening_of(tune: Tune, note_count: Int) -> Tune {
  notes = tune.notes()
  Tune.from_notes(notes[..min(notes.size, note_count)]) else panic("part of a tune is a tune")
}

pub fn shuffled(growth: Growth, edit dice: random.Rng) -> Growth {
  var wish = copy growth.changes
  dice.shuffle(edit wish)
  growth.following(wish)
}

// Whether the later change pairs the same notes as the earlier, though its new one may be shorter.
pub fn is_same_match(later: Change, earlier: Change) -> Bool {
  later.taken() == earlier.taken() and match (later.given(), earlier.given()) {
    (some(part), some(whole)) => whole.start <= part.start and part.end() <= whole.end()
    (part, whole) => part == whole
  }
}
