import ./samples { note_of, tune_of }

test "notes may touch, but may not overlap even at different pitches" {
  tune = tune_of("-:2 C4:2")
  expect tune.has_room_for(note_of("E4:2")) and tune.has_room_for(note_of("-:4 E4:2"))
  expect not tune.has_room_for(note_of("E4:3")) and not tune.has_room_for(note_of("-:3 E4:1"))
  expect Tune.from_notes([note_of("C4:8"), note_of("-:3 E4:1")]) is none
}

test "the order in which notes were written doesn't matter" {
  expect Tune.from_notes([note_of("-:2 D4:1"), note_of("C4:2")]) == tune_of("C4:2 D4:1")
}

test "a note is found at every step that it's held for" {
  tune = tune_of("-:1 C4:2")
  expect [0, 1, 2, 3].map(step => tune.note_at(step) is not none) == [false, true, true, false]
}

test "removing a note that isn't there leaves the one that is" {
  var tune = tune_of("C4:2")
  tune.remove(note_of("D4:2"))
  expect tune == tune_of("C4:2")
}
