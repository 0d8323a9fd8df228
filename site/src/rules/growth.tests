import random
import ./notation
import ./note { step_count }
import ./samples { note_of, random_tune, shuffled, tune_of }
import ./songbook { Song }

fn growth_of(tadpole: Str, frog: Str) -> Growth { Growth(tune_of(tadpole), tune_of(frog)) }

test "a long note is shortened before another takes its room" {
  expect growth_of("C4:4 G4:2", "C4:2 E4:2 G4:2").stages.map(notation.write)
    == ["C4:4 G4:2", "C4:2 -:2 G4:2", "C4:2 E4:2 G4:2"]
}

test "equal tunes make a single stage" {
  expect growth_of("C4:4", "C4:4").stages.map(notation.write) == ["C4:4"]
}

test "a lap takes the whole bars of the longer tune" {
  expect growth_of("", "").lap_steps() == 8
  expect growth_of("C4:8", "C4:1").lap_steps() == 8
  expect growth_of("C4:1", "C4:9").lap_steps() == 16
  expect growth_of("-:31 C4:1", "").lap_steps() == 32
}

test "a note belongs to one tune or to both" {
  growth = growth_of("C4:2 D4:2", "C4:2 E4:2")
  expect ["C4:2", "-:2 D4:2", "-:2 E4:2"].map(text => growth.origin_of(note_of(text)))
    == [:both, :tadpole, :frog]
}

// Checks the rules on plain lists of notes, with none of the definitions that the claims use.
fn expect_rules(growth: Growth, tadpole: Tune, frog: Tune) {
  stages = growth.stages.map(stage => stage.notes())
  expect stages.first() == tadpole.notes() and stages.last() == frog.notes()
  shared = tadpole.notes().filter(note => frog.notes().has(note))
  for notes in stages {
    expect shared.all(note => notes.has(note))
    var free_from = 0
    for note in notes {
      expect note.length > 0 and note.start >= free_from
      free_from = note.start + note.length
    }

    expect free_from <= growth.lap_steps() <= step_count
  }

  for at, change in growth.changes {
    gone = stages[at].filter(note => not stages[at + 1].has(note))
    new = stages[at + 1].filter(note => not stages[at].has(note))
    match change {
      :add(note) => { expect gone.is_empty() and new == [note] }
      :remove(note) => { expect gone == [note] and new.is_empty() }
      :shift(from, to) => {
        expect gone == [from] and new == [to]
        expect (to.pitch - from.pitch).abs() <= 7
        expect [to.start - from.start, to.length - from.length].all(move => move.abs() <= 4)
      }
    }
  }
}

test "any two tunes are connected by stages that keep the rules" (seed: u32, other_seed: u32) {
  (tadpole, frog) = (random_tune(seed), random_tune(other_seed))
  expect_rules(Growth(tadpole, frog), tadpole, frog)
}

test "the rules hold however the changes are shuffled and moved" (seed: u32, other_seed: u32) {
  (tadpole, frog) = (random_tune(seed), random_tune(other_seed))
  var growth = Growth(tadpole, frog), dice = random.new(seed)
  reordered = shuffled(growth, edit dice)
  expect_rules(reordered, tadpole, frog)
  expect growth.following(reordered.changes) == reordered

  count = growth.changes.size
  for _ in 0..min(count, 3) {
    growth = growth.with_change_moved(dice.below(count), dice.below(count))
    expect_rules(growth, tadpole, frog)
  }
}

test "smoothing keeps the rules" (seed: u32, other_seed: u32) {
  (tadpole, frog) = (random_tune(seed), random_tune(other_seed))
  expect_rules(Growth(tadpole, frog).smoothed(), tadpole, frog)
}

test "the longest growth has 64 changes" {
  growth = growth_of("G3:1 ".repeat(32), "E5:1 ".repeat(32)).smoothed()
  expect growth.changes.size == 64
  expect_rules(growth, growth.tadpole, growth.frog)
}

test "a stage that's kept is no farther from the frog than it was" (seed: u32, other_seed: u32) {
  growth = Growth(random_tune(seed), random_tune(other_seed))
  stage = growth.last_stage() / 2
  kept = growth.from_stage(stage)
  expect_rules(kept, growth.stages[stage], growth.frog)
  expect kept.changes.size <= growth.changes.size - stage
}

test "a kept stage whose notes are matched another way still gets a smooth order" {
  kept = Growth(Song.ode_to_joy.tune(), Song.korobeiniki.tune()).smoothed().from_stage(7)
  expect kept.roughness_in_quarters() == kept.smoothed().roughness_in_quarters()
}
