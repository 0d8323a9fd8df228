import ./notation
import ./samples { note_of, tune_of }

fn written(tune: Str, note: Str) -> Text {
  notation.write(written_over(tune_of(tune), note_of(note)))
}

test "a new note cuts back or removes the notes under it" {
  expect written("C4:2 D4:2 E4:2", "-:1 G4:4") == "C4:1 G4:4 E4:1"
  expect written("C4:8", "-:2 G4:1") == "C4:2 G4:1"
  expect written("C4:2", "G4:2") == "G4:2"
}

test "a note that has gone isn't replaced" {
  expect replaced(tune_of("D4:2"), note_of("C4:2"), note_of("E4:2")) == tune_of("D4:2")
}

// Drags through some steps at the pitch of G4, in the tune "C4:2 D4:2".
fn dragged(grip: Grip, steps: [Int]) -> Text {
  first = Cell { step: steps[0], pitch: 12 }
  var gesture = Gesture { grip, from: first, to: first }
  for step in steps { gesture.move_to(Cell { step, pitch: 12 }) }

  notation.write(gesture.finish(tune_of("C4:2 D4:2")))
}

test "a note can be drawn in either direction" {
  expect dragged(:empty_cell, [5]) == "C4:2 D4:2 -:1 G4:1"
  expect dragged(:empty_cell, each([3, 5], [5, 3])) == "C4:2 D4:1 G4:3"
}

test "a note that's carried across others leaves them whole, and stays on the grid" {
  expect dragged(:body(note_of("C4:2")), [0, 2, 3, 31]) == "-:2 D4:2 -:26 G4:2"
  expect dragged(:body(note_of("C4:2")), [1, 0]) == "G4:2 D4:2"
}

test "a note can be stretched, but not shrunk to nothing" {
  expect dragged(:end(note_of("C4:2")), [1, 2]) == "C4:3 D4:1"
  expect dragged(:end(note_of("-:2 D4:2")), [3, 0]) == "C4:2 D4:1"
}

test "a click erases a note, but a drag that comes back doesn't" {
  expect dragged(:end(note_of("C4:2")), [1]) == "-:2 D4:2"
  expect dragged(:end(note_of("C4:2")), [1, 5, 1]) == "C4:2 D4:2"
}

test "a click on a note's end erases it, even if that end is wider than a cell" {
  expect dragged(:end(note_of("C4:2")), [0]) == "-:2 D4:2"
}
