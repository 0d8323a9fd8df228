// Tunes as text, such as "C4:2 -:1 F#4:1". Each word is a pitch, or a dash for a rest, and then a
// length in steps.
import ./note { Note, Pitch, pitch_count, step_count }
import ./tune { Tune, are_in_sequence }

part proofs/notation

// A black key is one pitch under either of its names.
pub type Spelling = sharps | flats

const sharp_names: [Str; pitch_count] = [
  "G3", "G#3", "A3", "A#3", "B3", "C4", "C#4", "D4", "D#4", "E4", "F4", "F#4", "G4", "G#4", "A4",
  "A#4", "B4", "C5", "C#5", "D5", "D#5", "E5",
]

const flat_names: [Str; pitch_count] = [
  "G3", "Ab3", "A3", "Bb3", "B3", "C4", "Db4", "D4", "Eb4", "E4", "F4", "Gb4", "G4", "Ab4", "A4",
  "Bb4", "B4", "C5", "Db5", "D5", "Eb5", "E5",
]

fn written_name(pitch: Pitch, spelling: Spelling) -> Str {
  if spelling == :sharps { sharp_names[pitch] } else { flat_names[pitch] }
}

fn pitch_named(name: Str) -> Int? { sharp_names.find(name) else flat_names.find(name) }

// The name as the page shows it, such as "C4" or "F♯4".
pub fn pitch_name(pitch: Pitch, spelling: Spelling) -> Text {
  written_name(pitch, spelling).replace("#", "♯").replace("b", "♭")
}

// The name without its octave, such as "C" or "F♯".
pub fn pitch_letter(pitch: Pitch, spelling: Spelling) -> Text {
  name = pitch_name(pitch, spelling)
  name.first_bytes(name.size - 1)
}

// How a readable score spells its first black key. With none, it's sharps.
pub fn first_spelling(score: Str) -> Spelling {
  if score.bytes.first_where(byte => byte is '#' | 'b') == 'b' { :flats } else { :sharps }
}

// What's saved is always written with sharps, so that equal tunes are saved as equal text.
pub fn write(tune: Tune, spelling: Spelling = :sharps) -> Text {
  claim spells(result, tune)
  claim never panics
  claim terminates

  notes = tune.notes()
  var words = List<Text>(), step = 0
  for at, note in notes {
    invariant words + words_for(notes[at..], step, spelling) == words_for(notes, 0, spelling)

    if note.start > step { words.push("-:{note.start - step}") }
    words.push("{written_name(note.pitch, spelling)}:{note.length}")
    step = note.end()
  }

  proof written_words_make_sense(notes, 0, spelling)
  proof joined_words_come_apart(words_for(notes, 0, spelling))
  words.join(" ")
}

// Returns none if a word makes no sense, or the tune is too long for the grid.
pub fn parse(text: Str) -> Tune? {
  claim (result is not none) == is_score(text.word_list(), 0)
  claim if result is some(tune) { spells(text, tune) }
  claim never panics
  claim terminates

  var notes = List<Note>(), step = 0
  for word in text.words() {
    invariant 0 <= step <= step_count
    invariant are_in_sequence(notes) and every note in notes { note.end() <= step }
    invariant is_score(text.word_list(), 0) == is_score(_rest.remaining(), step)
    invariant every note: Note {
      names_note(text.word_list(), 0, note)
        == (notes.has(note) or names_note(_rest.remaining(), step, note))
    }

    (name, some(digits)) = word.cut(':') else return none
    length = try digits.to_int()
    if not (1 <= length <= step_count - step) { return none }
    if name != "-" {
      notes.push(try Note.on_grid(step, length, try pitch_named(name)))
    }

    step += length
  }

  Tune.from_notes(notes)
}

// Links, reloads and kept creatures all rest on this.
pub proof fn reads_back(tune: Tune, spelling: Spelling) {
  claim parse(write(tune, spelling)) == tune
}

// The text is well formed, and names just the notes of this tune.
pub spec fn spells(text: [u8], tune: Tune) -> Bool {
  is_score(text.word_list(), 0)
    and every note: Note { tune.has(note) == names_note(text.word_list(), 0, note) }
}

// Every word is a pitch or a rest with a length, and from this step on they all fit the grid.
pub spec fn is_score(words: [[u8]], step: Int) -> Bool {
  word = words.first() else return true
  (name_in(word) == "-" or any pitch in 0..pitch_count { is_name_of(name_in(word), pitch) })
    and 1 <= length_in(word) <= step_count - step
    and is_score(words[1..], step + length_in(word))
}

// One of the words stands for this note, if the first of them starts at this step.
spec fn names_note(words: [[u8]], step: Int, note: Note) -> Bool {
  word = words.first() else return false
  (note.start == step and note.length == length_in(word) and is_name_of(name_in(word), note.pitch))
    or names_note(words[1..], step + length_in(word), note)
}

spec fn is_name_of(name: [u8], pitch: Pitch) -> Bool {
  sharp_names[pitch] == name or flat_names[pitch] == name
}

spec fn name_in(word: [u8]) -> [u8] { word.cut(':').0 }

// This is 0 if the word has no length.
spec fn length_in(word: [u8]) -> Int {
  digits = word.cut(':').1 else return 0
  parsed_int(digits) else 0
}
