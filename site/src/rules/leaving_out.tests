import random
import ./notation
import ./samples { is_same_match, opening_of, random_tune, shuffled, tune_of }
import ./words

fn from_start_to_end(tadpole: Str, frog: Str) -> Growth {
  growth = Growth(tune_of(tadpole), tune_of(frog))
  growth.following(growth.changes.sorted_by(change => change.start()))
}

// The growth that's left doesn't depend on the pool's stage.
fn without(growth: Growth, at: Int) -> Growth { leave_out(growth, at, 0).growth }

fn listed(growth: Growth) -> List<Text> {
  growth.changes.map(change => words.describe(change, :sharps))
}

test "a shifted or removed note stays as the tadpole has it, and an added one leaves a rest" {
  growth = from_start_to_end("C4:2 -:2 E5:2", "-:1 D4:3 -:4 G3:2")
  expect listed(growth)
    == ["Shift C4 up to D4, ½ beat later, ½ beat longer", "Remove E5", "Add G3 for 1 beat"]
  expect [0, 1, 2].map(at => notation.write(without(growth, at).frog))
    == ["C4:2 -:6 G3:2", "-:1 D4:3 E5:2 -:2 G3:2", "-:1 D4:3"]
}

test "the note that stays cuts back the frog's notes that needed its room" {
  (frog, expected) = each(
    ("G3:3", "G3:2 E5:2"),
    ("-:3 G3:3", "-:2 E5:2 G3:2"),
    ("-:2 G3:1 A3:1", "-:2 E5:2"),
    ("G3:8", "G3:2 E5:2"),
  )
  growth = from_start_to_end("-:2 E5:2", frog)
  expect listed(growth)[0] == "Remove E5"
  expect notation.write(without(growth, 0).frog) == expected
}

test "a change whose note is cut short keeps its place, and one whose note is covered goes" {
  growth = from_start_to_end("E5:3 -:5 C4:2 C4:2", "G3:2 A3:6 G4:2 D4:2")
  left = without(growth, 0)
  expect listed(growth)[..3] == ["Remove E5", "Add G3 for 1 beat", "Add A3 for 3 beats"]
  expect listed(left) == ["Add A3 for 2½ beats", "Shift C4 up to G4", "Shift C4 up to D4"]
  expect left.smoothed() != left
}

test "a shift whose new note is covered becomes a removal, and the list is smoothed" {
  growth = from_start_to_end("E5:2 C4:2 -:4 C4:2 C4:2", "D4:2 -:6 G4:2 D4:2")
  expect listed(growth)[..2] == ["Remove E5", "Shift C4 up to D4, 1 beat earlier"]
  left = without(growth, 0)
  expect listed(left).has("Remove C4") and left == Growth(left.tadpole, left.frog).smoothed()
}

// The frog gets the note that the change would take, and loses the one that it would give. Each of
// its other notes keeps the first run of its steps that the note which stays leaves free.
fn slow_frog(frog: Tune, change: Change) -> List<Note> {
  (stays, never_comes): (List<Note>, List<Note>) = match change {
    :add(note) => ([], [note])
    :remove(note) => ([note], [])
    :shift(from, to) => ([from], [to])
  }

  var notes = stays
  for note in frog.notes().filter(note => not never_comes.has(note)) {
    var start = Int(note.start), length = 0
    for step in note.start..note.start + note.length {
      is_free = stays.all(other => step < other.start or step >= other.start + other.length)
      if is_free { length += 1 } else if length > 0 { break } else { start += 1 }
    }

    if Note.on_grid(start, length, note.pitch) is some(rest) { notes.push(rest) }
  }

  notes.sorted_by(note => note.start)
}

test "leaving out any change agrees with a slow model" (seed: u32, other_seed: u32) {
  var dice = random.new(seed)
  matched = Growth(opening_of(random_tune(seed), 8), opening_of(random_tune(other_seed), 8))
  growth = shuffled(matched, edit dice)
  for at, change in growth.changes {
    left = without(growth, at)
    expect left.tadpole == growth.tadpole and left.frog.notes() == slow_frog(growth.frog, change)
    for stage in left.stages {
      if change.taken() is some(note) { expect stage.notes().has(note) }
      if change.given() is some(note) { expect not stage.notes().has(note) }
    }

    places = left.changes.filter_map(
      later => growth.changes.find_where(earlier => is_same_match(later, earlier))
    )
    if places.size == left.changes.size {
      expect places == places.sorted()
    } else {
      expect left == Growth(left.tadpole, left.frog).smoothed()
    }
  }
}

test "the stage after any × agrees with a slow model" (seed: u32, other_seed: u32) {
  var dice = random.new(seed)
  matched = Growth(opening_of(random_tune(seed), 6), opening_of(random_tune(other_seed), 6))
  growth = shuffled(matched, edit dice)
  for at in 0..growth.changes.size {
    stage = dice.below(growth.stages.size)
    outcome = leave_out(growth, at, stage)
    left = outcome.growth.changes
    places = left.filter_map(later => growth.changes.find_where(was => is_same_match(later, was)))
    expect outcome.is_smoothed == (places.size < left.size)
    if outcome.is_smoothed {
      still_made = growth.changes[..stage].count(change => change != growth.changes[at])
      expect outcome.stage == min(left.size, still_made)
    } else {
      expect outcome.stage == places.count(place => place < stage)
    }
  }
}
