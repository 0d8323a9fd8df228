// A note is a pitch that's held for some steps of a grid. A step is half a beat.

pub const steps_per_beat = 2
pub const steps_per_bar = 8
pub const step_count = 32
pub const pitch_count = 22

pub type Step = Int where 0 <= it < step_count

// Pitches count semitones, upward from the G below middle C.
pub type Pitch = Int where 0 <= it < pitch_count

// No note has a length of zero, or runs off the end of the grid.
pub data Note { start: Step, length: Int, pitch: Pitch } where 1 <= length <= step_count - start

// Returns none unless these make a note that lies on the grid.
pub fn Note.on_grid(start: Int, length: Int, pitch: Int) -> Note? {
  if not (0 <= start < step_count and 1 <= length <= step_count - start) { return none }
  Note { start, length, pitch: try Pitch.of(pitch) }
}

// The first step after the note.
pub fn Note.end(self) -> Int { @start + @length }

pub fn Note.sounds_at(self, step: Int) -> Bool { @start <= step < @end() }

// A tune has one voice, so notes overlap if they share any time, whatever their pitches.
pub fn Note.overlaps(self, other: Note) -> Bool { @start < other.end() and other.start < @end() }

// The code and the claims share these three helpers, so this says what they have to mean.
pub proof fn helpers_agree(note: Note, other: Note, step: Int) {
  claim note.end() == note.start + note.length
  claim note.sounds_at(step) == (0 <= step - note.start < note.length)
  claim note.overlaps(other) == (note.sounds_at(other.start) or other.sounds_at(note.start))
}
