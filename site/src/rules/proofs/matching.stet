// What the table of choices holds, and why following it gives the fewest changes.
part of matching

// The most that `distance` gives for related notes.
const greatest_distance = 29

// The fewest changes that finish the job, when this many notes of each list are dealt with.
spec fn fewest_changes(leaving: [Note], arriving: [Note], left: Int, arrived: Int) -> Int {
  require 0 <= left <= leaving.size and 0 <= arrived <= arriving.size
  decreases leaving.size - left + arriving.size - arrived
  claim 0 <= result <= leaving.size - left + arriving.size - arrived

  if left == leaving.size { return arriving.size - arrived }
  if arrived == arriving.size { return leaving.size - left }
  unpaired = min(
    fewest_changes(leaving, arriving, left + 1, arrived),
    fewest_changes(leaving, arriving, left, arrived + 1),
  )
  if not are_related(leaving[left], arriving[arrived]) { return 1 + unpaired }
  1 + min(unpaired, fewest_changes(leaving, arriving, left + 1, arrived + 1))
}

// The table is filled backward, and has the best choices from this row and column on.
spec fn is_filled_from(
  row: Int,
  column: Int,
  choices: [List<Choice>],
  leaving: [Note],
  arriving: [Note],
) -> Bool {
  every left in 0..=leaving.size {
    every arrived in 0..=arriving.size {
      if left > row or (left == row and arrived >= column) {
        is_best(choices[left][arrived], leaving, arriving, left, arrived)
      }
    }
  }
}

// The choice can be carried out, and leaves one change fewer to make. Its cost is that of the
// fewest changes, plus their distances.
spec fn is_best(
  choice: Choice,
  leaving: [Note],
  arriving: [Note],
  left: Int,
  arrived: Int,
) -> Bool {
  require 0 <= left <= leaving.size and 0 <= arrived <= arriving.size

  fewest = fewest_changes(leaving, arriving, left, arrived)
  distances = choice.cost - cost_of_a_change * fewest
  if not (0 <= distances <= greatest_distance * (leaving.size - left)) { return false }
  if left == leaving.size and arrived == arriving.size { return true }
  next_left = if choice.kind == :add { left } else { left + 1 }
  next_arrived = if choice.kind == :remove { arrived } else { arrived + 1 }
  next_left <= leaving.size
    and next_arrived <= arriving.size
    and (choice.kind != :shift or are_related(leaving[left], arriving[arrived]))
    and fewest_changes(leaving, arriving, next_left, next_arrived) == fewest - 1
}

proof fn fewest_beats(
  pairs: [(Note, Note)],
  leaving: [Note],
  arriving: [Note],
  left: Int,
  arrived: Int,
) {
  require 0 <= left <= leaving.size and 0 <= arrived <= arriving.size
  require are_in_sequence(leaving) and are_in_sequence(arriving)
  require is_pairing(pairs, leaving[left..], arriving[arrived..])
  decreases leaving.size - left + arriving.size - arrived
  claim fewest_changes(leaving, arriving, left, arrived)
    <= leaving.size - left + arriving.size - arrived - pairs.size

  if pairs.first() is some((from, to)) {
    if from != leaving[left] {
      fewest_beats(pairs, leaving, arriving, left + 1, arrived)
    } else if to != arriving[arrived] {
      fewest_beats(pairs, leaving, arriving, left, arrived + 1)
    } else {
      fewest_beats(pairs[1..], leaving, arriving, left + 1, arrived + 1)
    }
  }
}
