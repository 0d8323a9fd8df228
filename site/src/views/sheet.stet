// The paper that a tune is written on, and where things go on it.
import ../rules/keyboard { is_black }
import ../rules/notation { pitch_letter, pitch_name }
import ../rules/note { Note, Pitch, step_count, steps_per_bar, steps_per_beat }
import ../rules/typing { Cursor }
import ../rules/writing { Cell }
import ../state/black_keys

const margin = 24
const step_width = 15
const row_height = 19

// A note is stretched by this much of its right end.
const grip_width = 6

pub const width = margin + step_count * step_width
live row_count = black_keys.choice.row_count()
pub live height = @row_count * row_height

fn left_of(step: Int) -> Int { margin + step * step_width }

fn top_of(pitch: Pitch) -> Int {
  (@row_count - 1 - black_keys.choice.row_of(pitch)) * row_height
}

fn pitch_in(row: Int) -> Pitch {
  black_keys.choice.pitch_in(row) else panic("there's no such row")
}

// A pointer's place on the sheet, at whatever size that's drawn.
pub type Spot { x: F64, y: F64 }

pub fn Spot.new(event: PointerEvent) -> Spot {
  scale = F64(width) / event.width
  Spot { x: event.x * scale, y: event.y * scale }
}

pub fn Spot.nearest_cell(self) -> Cell {
  step = ((@x - F64(margin)) / F64(step_width)).floor().to_int_clamped(0, step_count - 1)
  row = (@y / F64(row_height)).floor().to_int_clamped(0, sheet.row_count - 1)
  Cell { step, pitch: pitch_in(sheet.row_count - 1 - row) }
}

pub fn Spot.is_in_margin(self) -> Bool { @x < F64(margin) }
pub fn Spot.is_at_end_of(self, note: Note) -> Bool { @x >= F64(left_of(note.end()) - grip_width) }

// The bars that neither tune reaches aren't played, so they're shaded.
pub view Paper(lap_steps: Int) {
  for row in 0..@row_count {
    pitch = pitch_in(row)
    <g
      class="pitch-row"
      class.black={is_black(pitch)}
      class.tonic={pitch_letter(pitch, black_keys.spelling) == "C"}
    >
      <rect x={margin} y={top_of(pitch)} width={width - margin} height={row_height - 1}/>
      <text x={margin - 5} y={top_of(pitch) + 13}>{pitch_name(pitch, black_keys.spelling)}</text>
    </g>
  }
  for step in 1..step_count {
    <path
      class="rule"
      class.with-black-keys={black_keys.choice != :off}
      class.beat={step % steps_per_beat == 0}
      class.bar={step % steps_per_bar == 0}
      d="M {left_of(step)} 0 v {@height - 1}"
    />
  }
  <rect
    class="unplayed"
    x={left_of(lap_steps)}
    width={width - left_of(lap_steps)}
    height={@height}
  />
}

// A black key's name needs the whole of a single cell, and its corners.
fn is_snug(note: Note) -> Bool { note.length == 1 and is_black(note.pitch) }

pub view NoteBox(note: Note, ...rect) {
  gap = if is_snug(note) { 0.25 } else { 1.0 }

  <rect
    x={F64(left_of(note.start)) + gap}
    y={top_of(note.pitch) + 1}
    width={F64(note.length * step_width) - 2.0 * gap}
    height={row_height - 3}
    rx={if is_snug(note) { 3 } else { 5 }}
    ...
  />
}

// Past the last step there's no cell to outline, so the cursor is a bar at the sheet's edge.
pub view CursorBox(cursor: Cursor, ...rect) {
  is_past_end = cursor.step == step_count

  <rect
    x={if is_past_end { width - 2 } else { left_of(cursor.step) + 1 }}
    y={top_of(cursor.pitch) + 1}
    width={if is_past_end { 1 } else { step_width - 2 }}
    height={row_height - 3}
    rx="5"
    ...
  />
}

pub view WrittenNote(note: Note, ...g) {
  name = pitch_letter(note.pitch, black_keys.spelling)
  (left, letter) = (F64(left_of(note.start)), name.first_bytes(1))
  (letter_at, sign_at) = if is_snug(note) { (0.6, 11.2) } else { (4.0, 15.5) }

  <g ...>
    <NoteBox class="body" note={note}/>
    <text class="letter" x={left + letter_at} y={top_of(note.pitch) + 13}>
      {letter}
      // Fonts differ widely in the space around a sign, so it's placed by its middle.
      if is_black(note.pitch) {
        <tspan class="sign" x={left + sign_at}>{name.replace(letter, "")}</tspan>
      }
    </text>
  </g>
}

// What the pointer finds over a note.
pub view Handle(note: Note) {
  <g class="handle">
    <rect
      x={left_of(note.start)}
      y={top_of(note.pitch)}
      width={note.length * step_width}
      height={row_height}
    />
    <rect
      class="grip"
      x={left_of(note.end()) - grip_width}
      y={top_of(note.pitch)}
      width={grip_width}
      height={row_height}
    />
  </g>
}
