// Where things go in the pool. Time runs clockwise from the top, and higher notes lie farther out.
import math { tau }
import ../rules/growth { Growth }
import ../rules/keyboard { all_keys, height }
import ../rules/note { Note, Pitch }

pub const inner_radius = 116.0
pub const outer_radius = 228.0

// Half of a note's thickness.
const note_radius = 9.5
const gap_between_notes = 2.0
const widest_pitch_spacing = 20.0

pub data Point { x: F64, y: F64 }

pub fn Point.pair(self) -> Text { "{@x.to_fixed(1)} {@y.to_fixed(1)}" }

pub type Ring { lap_steps: Int, crowded: List<Pitch>, middle_pitch: F64, pitch_spacing: F64 }

// How many white keys up a pitch is drawn. A crowded one is only half a key above another that the
// tunes use, and is given a whole key, so that a semitone's shift shows even in the widest tunes.
fn level(pitch: Pitch, crowded: [Pitch]) -> F64 {
  F64(height(pitch) + crowded.count(other => other <= pitch)) / 2.0
}

// Spreads out the pitches that the two tunes use, so that every stage is drawn to the same scale.
pub fn Ring.new(growth: Growth) -> Ring {
  pitches = (growth.tadpole.notes() + growth.frog.notes()).map(note => note.pitch)
  crowded = all_keys.filter(
    pitch => pitches.has(pitch) and pitches.any(below => height(pitch) - height(below) == 1)
  )
  (low, high) = (level(pitches.min() else 0, crowded), level(pitches.max() else 0, crowded))
  Ring {
    lap_steps: growth.lap_steps(),
    crowded,
    middle_pitch: (low + high) / 2.0,
    pitch_spacing: min(widest_pitch_spacing, (outer_radius - inner_radius) / max(1.0, high - low)),
  }
}

pub fn Ring.angle(self, step: F64) -> F64 { tau * step / F64(@lap_steps) }

fn Ring.radius(self, note: Note) -> F64 {
  (inner_radius + outer_radius) / 2.0
    + (level(note.pitch, @crowded) - @middle_pitch) * @pitch_spacing
}

pub fn point_at(angle: F64, radius: F64) -> Point {
  Point { x: radius * angle.sin(), y: -radius * angle.cos() }
}

pub fn Ring.middle_of(self, note: Note) -> Point {
  point_at(@angle(F64(note.start + note.end()) / 2.0), @radius(note))
}

// The path of a curved bar with round ends, which stays within the note's own time.
pub fn Ring.outline(self, note: Note) -> Text {
  radius = @radius(note)
  inset = (note_radius + gap_between_notes / 2.0) / radius
  (first, last) = (@angle(F64(note.start)) + inset, @angle(F64(note.end())) - inset)
  (outside, inside) = (radius + note_radius, radius - note_radius)
  cap = "A {note_radius} {note_radius} 0 0 1"
  "M {point_at(first, outside).pair()} {arc(first, last, outside)} "
    + "{cap} {point_at(last, inside).pair()} {arc(last, first, inside)} "
    + "{cap} {point_at(first, outside).pair()} Z"
}

fn arc(from: F64, to: F64, radius: F64) -> Text {
  is_long = if (to - from).abs() > tau / 2.0 { 1 } else { 0 }
  is_clockwise = if to > from { 1 } else { 0 }
  "A {radius} {radius} 0 {is_long} {is_clockwise} {point_at(to, radius).pair()}"
}
