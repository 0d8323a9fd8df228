// Tunes as text, such as "C4:2 -:1 G4:1". Each word is a pitch, or a dash for a rest, and then a
// length in steps.
import ./note { Note, Pitch, pitch_count, step_count }
import ./tune { Tune }

const pitch_names: [Str; pitch_count] = [
  "G3", "A3", "B3", "C4", "D4", "E4", "F4", "G4", "A4", "B4", "C5", "D5", "E5",
]

pub fn pitch_name(pitch: Pitch) -> Text { pitch_names[pitch] }

pub fn pitch_letter(pitch: Pitch) -> Text { pitch_names[pitch].first_bytes(1) }

pub fn write(tune: Tune) -> Text {
  var words = List<Text>(), step = 0
  for note in tune.notes() {
    if note.start > step { words.push("-:{note.start - step}") }
    words.push("{pitch_name(note.pitch)}:{note.length}")
    step = note.end()
  }

  words.join(" ")
}

// Returns none if a word makes no sense, or the tune is too long for the grid.
pub fn parse(text: Str) -> Tune? {
  var notes = List<Note>(), step = 0
  for word in text.words() {
    (name, some(digits)) = word.cut(':') else return none
    length = try digits.to_int()
    if not (1 <= length <= step_count - step) { return none }
    if name != "-" {
      notes.push(try Note.on_grid(step, length, try pitch_names.find(name)))
    }

    step += length
  }

  Tune.from_notes(notes)
}
