// What the keys do to a tune and to the cursor on its grid.
import ./keyboard { height, is_black, middle_c, white_keys }
import ./notation { Spelling, pitch_letter }
import ./note { Note, Pitch, Step, step_count, steps_per_beat }
import ./black_keys_choice { BlackKeys }
import ./tune { Tune }
import ./writing { Cell, replaced, written_over }

// The cursor is on a cell, or else just past the last step, once that has been typed on.
pub data Cursor { step: Int, pitch: Pitch } where 0 <= step <= step_count

pub const fresh_cursor = Cursor { step: 0, pitch: middle_c }

pub fn Cursor.on(note: Note) -> Cursor { Cursor { step: note.start, pitch: note.pitch } }

pub fn Cursor.cell(self) -> Cell? { Cell { step: try Step.of(@step), pitch: @pitch } }

// A cursor whose row has gone moves to the white key below.
pub fn Cursor.settle(edit self, black_keys: BlackKeys) {
  claim @step == old @step
  claim @pitch == old @pitch - (if black_keys == :off and is_black(old @pitch) { 1 } else { 0 })
  claim never panics

  @pitch = black_keys.rows_above(@pitch, 0) else panic("every pitch is given a row")
}

pub data Draft { tune: Tune, cursor: Cursor, black_keys: BlackKeys }

// Returns false if the key means nothing on a grid.
pub fn Draft.press(edit self, key: Str, shift: Bool) -> Bool {
  claim result or self == old self
  claim if arrow(key) is not none and not shift { @tune == old @tune }
  claim never panics

  if arrow(key) is some((across, up)) {
    if shift { @reshape(across, up) } else { @move_cursor(across, up) }
  } else if key == "Enter" {
    @toggle()
  } else if key == "Backspace" or key == "Delete" {
    @erase(if key == "Backspace" { 1 } else { 0 })
  } else if key is "#" | "+" | "-" {
    @alter(if key == "-" { -1 } else { 1 })
  } else if nearest_pitch(key.upper_ascii(), @cursor.pitch) is some(pitch) {
    @write_beat(pitch)
  } else {
    return false
  }

  true
}

// How a black key that this key writes is named, if Black keys was Off.
pub fn spelling_of(key: Str) -> Spelling {
  if key == "-" { :flats } else { :sharps }
}

table arrow(key: Str) -> (Int, Int)? {
  "ArrowLeft"  => (-1, 0)
  "ArrowRight" => (1, 0)
  "ArrowUp"    => (0, 1)
  "ArrowDown"  => (0, -1)
  else         => none
}

// Of two that are equally near, it takes the lower.
fn nearest_pitch(letter: Str, near: Pitch) -> Pitch? {
  named = white_keys.filter(pitch => pitch_letter(pitch, :sharps) == letter)
  named.min_by(pitch => (height(pitch) - height(near)).abs())
}

// This never takes the cursor past the last step, though it may leave it there.
fn Draft.move_cursor(edit self, across: Int, up: Int) {
  @cursor.step = (@cursor.step + across).clamp(0, max(@cursor.step, step_count - 1))
  @cursor.pitch = @black_keys.rows_above(@cursor.pitch, up) else @cursor.pitch
}

// Stretches or raises the note in the cursor's column, and keeps the cursor on it.
fn Draft.reshape(edit self, longer: Int, higher: Int) {
  note = @tune.note_at(@cursor.step) else return
  pitch = @black_keys.rows_above(note.pitch, higher) else return
  reshaped = Note.on_grid(note.start, note.length + longer, pitch) else return
  @tune = replaced(@tune, note, reshaped)
  @cursor = Cursor.on(reshaped)
}

fn Draft.toggle(edit self) {
  cell = @cursor.cell() else return
  if writing.note_in(@tune, cell) is some(note) {
    @tune.remove(note)
  } else {
    @tune = written_over(@tune, Note { start: cell.step, length: 1, pitch: cell.pitch })
  }
}

fn Draft.erase(edit self, steps_back: Int) {
  proved require steps_back is 0 | 1
  spec step = max(0, old @cursor.step - steps_back)
  claim every note: Note {
    @tune.has(note) == ((old @tune).has(note) and not note.sounds_at(step))
  }

  @move_cursor(-steps_back, 0)
  note = @tune.note_at(@cursor.step) else return
  @tune.remove(note)
  @cursor.step = note.start
}

// Raises or lowers the note that Backspace would take back.
fn Draft.alter(edit self, semitones: Int) {
  proved require semitones is -1 | 1
  spec step = max(0, old @cursor.step - 1)
  claim @cursor.step == old @cursor.step

  // That note moves by a semitone, and no other is touched. If it can't, nothing happens.
  claim if (old @tune).note_at(step) is some(was) and 0 <= was.pitch + semitones <= 21 {
    @cursor.pitch == was.pitch + semitones and every note: Note {
      @tune.has(note)
        == (note == Note { ..was, pitch: @cursor.pitch } or (note != was and (old @tune).has(note)))
    }
  } else {
    self == old self
  }

  note = @tune.note_at(max(0, @cursor.step - 1)) else return
  pitch = Pitch.of(note.pitch + semitones) else return
  @tune.remove(note)
  @tune.add(Note { ..note, pitch })
  @cursor.pitch = pitch
}

fn Draft.write_beat(edit self, pitch: Pitch) {
  // The cursor ends up just past the new note, so that Backspace takes back that note and no other.
  claim old @cursor.step == step_count or any note: Note {
    @tune.has(note)
      and note.pitch == pitch
      and note.start == old @cursor.step
      and note.end() == @cursor.step
  }

  // A letter harms no note that's behind the cursor, such as those that have just been typed.
  claim every note: Note {
    if (old @tune).has(note) and note.end() <= old @cursor.step { @tune.has(note) }
  }

  start = @cursor.cell()?.step else return
  written = Note { start, length: min(steps_per_beat, step_count - start), pitch }
  @tune = written_over(@tune, written)
  @cursor = Cursor { step: written.end(), pitch }
}
