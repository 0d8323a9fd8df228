import ./samples { tune_of }

// Starts at middle C on the first step. A + before a key holds Shift.
fn typed(tune: Str, keys: Str, black_keys: BlackKeys = :off) -> Text {
  var draft = Draft { tune: tune_of(tune), cursor: fresh_cursor, black_keys }
  for key in keys.words() {
    _ = draft.press(
      if key == "+" { key } else { key.strip_prefix("+") else key },
      key.starts_with("+"),
    )
  }

  notation.write(draft.tune)
}

test "a letter writes a beat at the nearest pitch of that name" {
  expect typed("", "g c E g c x") == "G3:2 C4:2 E4:2 G4:2 C5:2"
}

test "Enter writes or erases at the cursor, which stays on the grid" {
  expect typed("C4:4", "ArrowLeft Enter") == ""
  expect typed("", "ArrowRight ArrowUp ".repeat(40) + each("Enter", "e")) == "-:31 E5:1"
}

test "Shift and an arrow reshape a note, but never to nothing" {
  expect typed("G4:2 A4:2", "+ArrowRight +ArrowDown") == "F4:3 A4:1"
  expect typed("E5:2", "+ArrowLeft +ArrowLeft +ArrowUp") == "E5:1"
}

test "Backspace takes back a note, and Delete erases the one at the cursor" {
  expect typed("", "c d Backspace e") == "C4:2 E4:2"
  expect typed("G4:2 A4:2", "ArrowRight ArrowRight Delete") == "G4:2"
}

test "on a rest, there's nothing to erase or reshape" {
  expect typed("-:2 G4:2", each("Delete", "Backspace", "+ArrowRight", "+ArrowUp")) == "-:2 G4:2"
}

test "Backspace takes back a note that was typed on the grid's last step" {
  expect typed("-:29 G4:2", "ArrowRight ".repeat(31) + "c Backspace") == "-:29 G4:2"
}

test "a letter that there's no room for leaves the last note whole" {
  expect typed("", "c ".repeat(16) + "d") == "C4:2 ".repeat(16).trim()
}

test "from any step, Backspace takes back the last letter that there was room for" {
  (start, letters) = (each(0..step_count), each(1..=17))
  keys = "ArrowRight ".repeat(start)
  written = min(letters, (step_count - start).ceil_div(2))
  expect typed("", keys + "c ".repeat(letters) + "Backspace")
    == typed("", keys + "c ".repeat(written - 1))
}

test "past the last step there's nothing to edit, and only Left leads back" {
  (full, tune) = ("c ".repeat(16), "C4:2 ".repeat(16).trim())
  key = each("Enter", "Delete", "+ArrowUp", "ArrowRight d", "ArrowUp d")
  expect typed("", full + key) == tune
  expect typed("", "{full}{key} ArrowLeft Delete") == "C4:2 ".repeat(15).trim()
}

test "the arrows and Enter go by the rows that are showing" {
  (black_keys, expected) =
    each((BlackKeys.off, "F4:1"), (BlackKeys.sharps, "D#4:1"), (BlackKeys.flats, "D#4:1"))
  expect typed("", "ArrowUp ArrowUp ArrowUp Enter", black_keys) == expected
  expect typed("C4:1", "+ArrowUp +ArrowUp +ArrowUp", black_keys) == expected
  expect typed("", "ArrowUp ".repeat(30) + "Enter +ArrowUp", black_keys) == "E5:1"
  expect typed("", "ArrowDown ".repeat(30) + "Enter +ArrowDown", black_keys) == "G3:1"
}

// Counted in semitones, F4 would be as far from B3 as from B4.
test "a letter is the nearest white key in white keys, or the lower of two" {
  (cursor, letter, expected) = each(
    ("F#4", "c", "C4"),
    ("G4", "c", "C5"),
    ("D#4", "a", "A3"),
    ("G#4", "d", "D4"),
    ("F4", "b", "B4"),
    ("C#4", "c", "C4"),
    ("C#4", "g", "G3"),
    ("A#4", "e", "E4"),
  )
  expect typed("{cursor}:1", "+ArrowRight {letter}", :sharps) == "{expected}:2"
}

test "# and + raise the last note by a semitone, and - lowers it, whichever rows are showing" {
  black_keys = each(BlackKeys.all)
  expect typed("", "c {each("#", "+#", "+")} e # g - -", black_keys) == "C#4:2 F4:2 F4:2"
}

test "from any step, they change just the note that Backspace would take back" {
  (tune, keys) = ("C4:1 D4:3 -:2 G4:25 A4:1", "ArrowRight ".repeat(each(0..31)) + each("", "a "))
  (before, left) = (tune_of(typed(tune, keys)).notes(), tune_of(typed(tune, keys + "Backspace")))
  (key, semitones) = each(("#", 1), ("-", -1))
  expect tune_of(typed(tune, keys + key)).notes() == before.map(note => if left.has(note) {
    note
  } else {
    Note { ..note, pitch: note.pitch + semitones }
  })
}

test "the cursor keeps its column and takes the new pitch" {
  expect typed("G4:2", "ArrowRight ArrowRight # Enter", :sharps) == "G#4:2 G#4:1"
}

test "with no note, or beyond G3 or E5, not even the cursor moves" {
  (tune, key) = each(("", "#"), ("-:2 D4:2", "-"), ("G3:2", "-"), ("E5:2", "+"))
  keys = "ArrowRight ArrowRight {key} Enter"
  expect typed(tune, keys) == typed(tune, keys.replace(key, ""))
}
