// What drawing and dragging on the grid do to a tune.
import ./note { Note, Pitch, Step, step_count }
import ./tune { Tune }

pub data Cell { step: Step, pitch: Pitch }

pub fn note_in(tune: Tune, cell: Cell) -> Note? {
  note = try tune.note_at(cell.step)
  if note.pitch == cell.pitch { note } else { none }
}

// Writes a note over a tune. Those that it overlaps are cut back, or removed if it covers them.
pub fn written_over(tune: Tune, note: Note) -> Tune {
  claim result.has(note)
  claim every other: Note {
    if tune.has(other) and not other.overlaps(note) { result.has(other) }
  }

  var written = Tune()
  written.add(note)
  notes = tune.notes()
  for at, other in notes {
    invariant every done in notes[..at] { done.overlaps(note) or written.has(done) }
    invariant every kept: Note {
      if written.has(kept) and kept != note { at > 0 and kept.end() <= notes[at - 1].end() }
    }

    if left_beside(other, note) is some(rest) { written.add(rest) }
  }

  written
}

// A note that's written in the middle of another leaves only its beginning.
fn left_beside(other: Note, note: Note) -> Note? {
  if not other.overlaps(note) { return other }
  if other.start < note.start { return Note { ..other, length: note.start - other.start } }
  Note.on_grid(note.end(), other.end() - note.end(), other.pitch)
}

// Does nothing if the first note has gone.
pub fn replaced(take tune: Tune, note: Note, replacement: Note) -> Tune {
  if not tune.has(note) { return tune }
  tune.remove(note)
  written_over(tune, replacement)
}

// What the pointer went down on.
pub type Grip = empty_cell | body(Note) | end(Note)

// A gesture doesn't touch the tune until it's over, so one that's interrupted leaves no trace.
pub data Gesture { grip: Grip, from: Cell, to: Cell, has_moved: Bool = false }

pub fn Gesture.move_to(edit self, cell: Cell) {
  @to = cell
  if cell != @from { @has_moved = true }
}

// The note as the gesture has shaped it so far.
pub fn Gesture.note(self) -> Note {
  travel = @to.step - @from.step
  match @grip {
    :empty_cell => Note {
      start: min(@from.step, @to.step),
      length: travel.abs() + 1,
      pitch: @from.pitch,
    }
    :body(note) => Note {
      ..note,
      start: (note.start + travel).clamp(0, step_count - note.length),
      pitch: @to.pitch,
    }
    :end(note) => Note {
      ..note,
      length: (@to.step + 1 - note.start).clamp(1, step_count - note.start),
    }
  }
}

// The tune as it's shown while the pointer is down.
pub fn Gesture.preview(self, tune: Tune) -> Tune {
  match @grip {
    :empty_cell => written_over(tune, @note())
    :body(note) | :end(note) => replaced(tune, note, @note())
  }
}

// A note that's pressed and let go without being dragged is erased.
pub fn Gesture.finish(self, tune: Tune) -> Tune {
  var finished = @preview(tune)
  if @grip is :body(note) | :end(note) and not @has_moved { finished.remove(note) }
  finished
}
