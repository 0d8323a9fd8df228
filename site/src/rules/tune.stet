// A tune is a melody for one voice.
import ./note { Note, step_count }

// Each note is filed under the step where it starts, so tunes with the same notes are equal.
pub type Tune { starts: [Note?; step_count] }
  claim every step in 0..step_count {
    if @starts[step] is some(note) { note.start == step }
  }
  // No two notes overlap.
  claim every later in 0..step_count {
    every earlier in 0..later {
      if @starts[earlier] is some(note) and @starts[later] is not none { note.end() <= later }
    }
  }

pub fn Tune.new() -> Tune {
  claim every note: Note { not result.has(note) }

  Tune { starts: [none; step_count] }
}

// Returns none if any of the notes overlap.
pub fn Tune.from_notes(notes: [Note]) -> Tune? {
  claim if are_in_sequence(notes) { result is not none }
  claim if result is some(tune) {
    every note: Note { tune.has(note) == notes.has(note) }
  }

  var tune = Tune()
  for at, note in notes {
    invariant every other: Note { tune.has(other) == notes[..at].has(other) }

    if not tune.has_room_for(note) { return none }
    tune.add(note)
  }

  tune
}

pub fn Tune.has(self, note: Note) -> Bool { @starts[note.start] == note }

// The notes, in the order that they're played.
pub fn Tune.notes(self) -> List<Note> {
  claim every note: Note { result.has(note) == @has(note) }
  claim are_in_sequence(result)
  claim result.size <= step_count

  var notes = List<Note>()
  for step in 0..step_count {
    invariant every note: Note { notes.has(note) == (@has(note) and note.start < step) }

    if @starts[step] is some(note) { notes.push(note) }
  }

  notes
}

// Each note ends before any later one starts.
pub spec fn are_in_sequence(notes: [Note]) -> Bool {
  every later in 0..notes.size {
    every earlier in 0..later { notes[earlier].end() <= notes[later].start }
  }
}

// The first step after the last note.
pub fn Tune.end(self) -> Int {
  claim every note: Note {
    if @has(note) { note.end() <= result }
  }

  claim result == 0 or any note: Note { @has(note) and note.end() == result }

  @notes().last()?.end() else 0
}

pub fn Tune.note_at(self, step: Int) -> Note? {
  claim every note: Note {
    (result == note) == (@has(note) and note.start <= step < note.start + note.length)
  }

  @notes().first_where(note => note.sounds_at(step))
}

pub fn Tune.has_room_for(self, note: Note) -> Bool {
  claim result == every other: Note { not (@has(other) and other.overlaps(note)) }

  not @notes().any(other => other.overlaps(note))
}

pub fn Tune.add(edit self, note: Note) {
  proved require every other: Note { not (@has(other) and other.overlaps(note)) }
  claim every other: Note { @has(other) == (other == note or (old self).has(other)) }

  @starts[note.start] = note
}

pub fn Tune.remove(edit self, note: Note) {
  claim every other: Note { @has(other) == (other != note and (old self).has(other)) }

  if @has(note) { @starts[note.start] = none }
}

// This is the rule against overlaps as a listener would put it.
pub proof fn one_note_at_a_time(tune: Tune, a: Note, b: Note, step: Int) {
  require tune.has(a) and tune.has(b)
  claim if a.sounds_at(step) and b.sounds_at(step) { a == b }
  claim a.sounds_at(a.start)
}

pub proof fn same_notes_same_tune(a: Tune, b: Tune) {
  require every note: Note { a.has(note) == b.has(note) }
  claim a == b
}
