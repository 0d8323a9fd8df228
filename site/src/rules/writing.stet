// What drawing and dragging on the grid do to a tune.
import ./note { Note, Pitch, Step, step_count }
import ./tune { Tune }

pub data Cell { step: Step, pitch: Pitch }

pub fn note_in(tune: Tune, cell: Cell) -> Note? {
  claim every note: Note {
    (result == note) == (tune.has(note) and note.sounds_at(cell.step) and note.pitch == cell.pitch)
  }

  note = try tune.note_at(cell.step)
  if note.pitch == cell.pitch { note } else { none }
}

// Writes a note over a tune. Those that it overlaps are cut back, or removed if it covers them.
pub fn written_over(tune: Tune, note: Note) -> Tune {
  claim result.has(note)
  claim every other: Note {
    if tune.has(other) and not other.overlaps(note) { result.has(other) }
  }

  // Its other notes are just what's left of the old ones.
  claim every kept: Note {
    result.has(kept)
      == (kept == note or any other: Note { tune.has(other) and remains_of(kept, other, note) })
  }

  // Apart from the new note, it sings nothing that wasn't already sung at that step.
  claim every kept: Note {
    if result.has(kept) and kept != note {
      any other: Note { tune.has(other) and is_part_of(kept, other) }
    }
  }

  var written = Tune()
  written.add(note)
  notes = tune.notes()
  for at, other in notes {
    invariant every kept: Note {
      written.has(kept)
        == (kept == note or any done in notes[..at] { remains_of(kept, done, note) })
    }

    // There's always room, since all that's been kept ends before the next old note.
    invariant every kept: Note {
      if written.has(kept) and kept != note { at > 0 and kept.end() <= notes[at - 1].end() }
    }

    if left_beside(other, note) is some(rest) { written.add(rest) }
  }

  written
}

// Whether `kept` is what remains of `other` once `note` is written. It has the same pitch, and all
// of the time that `other` had before the note, or if there was none, all that it had after it.
pub spec fn remains_of(kept: Note, other: Note, note: Note) -> Bool {
  kept.pitch == other.pitch
    and if other.start < note.start {
      kept.start == other.start and kept.end() == min(other.end(), note.start)
    } else {
      kept.start == max(other.start, note.end()) and kept.end() == other.end()
    }
}

pub spec fn is_part_of(part: Note, whole: Note) -> Bool {
  part.pitch == whole.pitch and whole.start <= part.start and part.end() <= whole.end()
}

// A note that's written in the middle of another leaves only its beginning.
pub fn left_beside(other: Note, note: Note) -> Note? {
  claim every kept: Note { (result == kept) == remains_of(kept, other, note) }

  if not other.overlaps(note) { return other }
  if other.start < note.start { return Note { ..other, length: note.start - other.start } }
  Note.on_grid(note.end(), other.end() - note.end(), other.pitch)
}

// Does nothing if the first note has gone.
pub fn replaced(take tune: Tune, note: Note, replacement: Note) -> Tune {
  claim if not (old tune).has(note) { result == old tune }
  claim if (old tune).has(note) {
    every kept: Note {
      result.has(kept)
        == (kept == replacement or any other: Note {
          (old tune).has(other) and other != note and remains_of(kept, other, replacement)
        })
    }
  }

  if not tune.has(note) { return tune }
  tune.remove(note)
  written_over(tune, replacement)
}

// What the pointer went down on.
pub type Grip = empty_cell | body(Note) | end(Note)

// A gesture doesn't touch the tune until it's over, so one that's interrupted leaves no trace.
pub data Gesture { grip: Grip, from: Cell, to: Cell, has_moved: Bool = false }

pub fn Gesture.move_to(edit self, cell: Cell) {
  @to = cell
  if cell != @from { @has_moved = true }
}

// The note as the gesture has shaped it so far.
pub fn Gesture.note(self) -> Note {
  travel = @to.step - @from.step
  match @grip {
    :empty_cell => Note {
      start: min(@from.step, @to.step),
      length: travel.abs() + 1,
      pitch: @from.pitch,
    }
    :body(note) => Note {
      ..note,
      start: (note.start + travel).clamp(0, step_count - note.length),
      pitch: @to.pitch,
    }
    :end(note) => Note {
      ..note,
      length: (@to.step + 1 - note.start).clamp(1, step_count - note.start),
    }
  }
}

// The tune as it's shown while the pointer is down.
pub fn Gesture.preview(self, tune: Tune) -> Tune {
  match @grip {
    :empty_cell => written_over(tune, @note())
    :body(note) | :end(note) => replaced(tune, note, @note())
  }
}

// A note that's pressed and let go without being dragged is erased.
pub fn Gesture.finish(self, tune: Tune) -> Tune {
  // The note is put down, unless it left the tune while it was held, as Undo can make it.
  claim match @grip {
    :empty_cell => result.has(@note())
    :body(held) | :end(held) => if not tune.has(held) {
      result == tune
    } else {
      not @has_moved or result.has(@note())
    }
  }

  // It harms no note but the one that's held, and those that it's put down on.
  claim every other: Note {
    if tune.has(other) and not @holds(other) and not other.overlaps(@note()) { result.has(other) }
  }

  // A click on a note erases that note, and does nothing else.
  claim every clicked: Note {
    if @holds(clicked) and not @has_moved {
      every other: Note { result.has(other) == (tune.has(other) and other != clicked) }
    }
  }

  claim never panics

  if @grip is :body(note) | :end(note) and not @has_moved {
    var erased = tune
    erased.remove(note)
    return erased
  }

  @preview(tune)
}

pub spec fn Gesture.holds(self, note: Note) -> Bool { @grip == :body(note) or @grip == :end(note) }
