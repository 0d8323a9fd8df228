import ./samples { note_of, opening_of, random_tune, tune_of }

fn changes(from: Str, to: Str) -> List<Change> { changes_between(tune_of(from), tune_of(to)) }

test "equal tunes need no changes" {
  expect changes("C4:2 D4:2", "C4:2 D4:2").is_empty()
  expect changes("", "").is_empty()
}

test "a note is added, removed or shifted, and those around it are left alone" {
  (d, f) = (note_of("-:2 D4:2"), note_of("-:2 F4:1"))
  expect changes("C4:2 -:2 E4:2", "C4:2 D4:2 E4:2") == [:add(d)]
  expect changes("C4:2 D4:2 E4:2", "C4:2 -:2 E4:2") == [:remove(d)]
  expect changes("C4:2 D4:2 E4:2", "C4:2 F4:1 -:1 E4:2") == [:shift(d, f)]
}

test "a shift goes as far as a fifth or two beats" {
  target = each("G4:1", "-:4 C4:1", "C4:5")
  expect changes("C4:1", target) == [:shift(note_of("C4:1"), note_of(target))]
}

test "a note that's any farther off is removed before the other is added" {
  target = each("A4:1", "-:5 C4:1", "C4:6")
  expect changes("C4:1", target) == [:remove(note_of("C4:1")), :add(note_of(target))]
}

test "of two related notes, the nearer one is matched" {
  expect changes("C4:2 G4:2", "-:2 F4:2")
    == [:shift(note_of("-:2 G4:2"), note_of("-:2 F4:2")), :remove(note_of("C4:2"))]
}

test "a shift goes from a semitone to seven, whichever keys those are" {
  (from, to) = each(("E4:8", "D#4:8"), ("B3:8", "F#4:8"), ("A#3:8", "F4:8"), ("G#4:8", "C#4:8"))
  expect changes(from, to) == [:shift(note_of(from), note_of(to))]
}

test "eight semitones are too far for a shift, even if they're four and a half white keys" {
  expect changes("C4:8", "G#4:8") == [:remove(note_of("C4:8")), :add(note_of("G#4:8"))]
}

// Each note is as far from the new one in time. In the first two, they're as far in semitones too.
test "the nearer note is found in white keys, with a black key halfway" {
  (from, to, matched) = each(
    ("E4:2 F#4:2", "-:1 F4:2", "-:2 F#4:2"),
    ("F#4:2 E4:2", "-:1 F4:2", "F#4:2"),
    ("C4:2 D#4:2", "-:1 D4:2", "-:2 D#4:2"),
    ("C#4:2 E4:2", "-:1 D4:2", "C#4:2"),
  )
  expect changes(from, to).has(:shift(note_of(matched), note_of(to)))
}

test "a row of notes that slides along is moved from its leading end" {
  (early, late) = ("C4:2 D4:2 E4:2", "-:1 C4:2 D4:2 E4:2")
  expect changes(early, late).filter_map(change => change.taken()?.start) == [4, 2, 0]
  expect changes(late, early).filter_map(change => change.taken()?.start) == [1, 3, 5]
}

// Tries every way to pair the first note, or to leave it out.
fn most_pairs(leaving: [Note], arriving: [Note]) -> Int {
  first = leaving.first() else return 0
  var most = most_pairs(leaving[1..], arriving)
  for at, other in arriving {
    if are_related(first, other) {
      most = max(most, 1 + most_pairs(leaving[1..], arriving[at + 1..]))
    }
  }

  most
}

test "no matching without crossed pairs has fewer changes" (seed: u32, other_seed: u32) {
  (from, to) = (opening_of(random_tune(seed), 7), opening_of(random_tune(other_seed), 7))
  leaving = from.notes().filter(note => not to.has(note))
  arriving = to.notes().filter(note => not from.has(note))
  expect changes_between(from, to).size
    == leaving.size + arriving.size - most_pairs(leaving, arriving)
}
