// The choice of Black keys, and the rows that it gives the grids.
import json { Json }
import ./growth { Growth }
import ./keyboard { height, is_black, white_keys }
import ./notation { Spelling }
import ./note { Note, Pitch, pitch_count }

// While it's Off, the shelf may still have black keys to name.
pub table BlackKeys | title: Str | spelling: Spelling {
  off               | "Off"      | :sharps
  sharps            | "Sharps"   | :sharps
  flats             | "Flats"    | :flats
}

pub BlackKeys is Json

pub fn BlackKeys.row_count(self) -> Int {
  if self == :off { white_keys.size } else { pitch_count }
}

// Rows are counted from the bottom. A black key that has no row gets that of the white key below.
pub fn BlackKeys.row_of(self, pitch: Pitch) -> Int {
  if self == :off { height(pitch) / 2 } else { pitch }
}

pub fn BlackKeys.pitch_in(self, row: Int) -> Pitch? {
  if self == :off { white_keys.get(row) } else { Pitch.of(row) }
}

// Returns none beyond the top or the bottom of the grid.
pub fn BlackKeys.rows_above(self, pitch: Pitch, rows: Int) -> Pitch? {
  @pitch_in(@row_of(pitch) + rows)
}

pub fn BlackKeys.can_show(self, growth: Growth) -> Bool {
  // It's true just when every note of both tunes has a row of its own pitch.
  claim result == every note: Note {
    if growth.tadpole.has(note) or growth.frog.has(note) {
      @pitch_in(@row_of(note.pitch)) == note.pitch
    }
  }

  self != :off
    or not [growth.tadpole, growth.frog].any(tune => tune.notes().any(note => is_black(note.pitch)))
}

// What the choice becomes when these tunes reach the grids, spelled this way.
pub fn BlackKeys.fitted_to(self, growth: Growth, spelling: Spelling) -> BlackKeys {
  claim result.can_show(growth)
  claim if self != :off or @can_show(growth) { result == self } else { result.spelling == spelling }

  if @can_show(growth) { self } else if spelling == :flats { :flats } else { :sharps }
}
