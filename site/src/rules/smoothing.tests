import ./growth { Growth }
import ./notation
import ./samples { opening_of, random_tune, tune_of }

test "roughness adds up the squares of the leaps and the holes, around the lap" {
  expect roughness_in_quarters(tune_of("C4:4 C4:4"), 8) == 0
  expect roughness_in_quarters(tune_of("C4:2 D4:2 G4:4"), 8) == 4 * (1 + 9 + 16)
  expect roughness_in_quarters(tune_of("-:1 C4:1 -:2 C4:2"), 8) == 4 * (4 + 9)
  expect roughness_in_quarters(tune_of(""), 8) == 4 * 64
}

test "a black key lies halfway between its neighbors, and E and F are still a whole key apart" {
  expect roughness_in_quarters(tune_of(each("C4:4 C#4:4", "D4:4 C#4:4")), 8) == 1 + 1
  expect roughness_in_quarters(tune_of(each("E4:4 F4:4", "C#4:4 D#4:4")), 8) == 4 + 4
  expect roughness_in_quarters(tune_of("D#4:4 F#4:4"), 8) == 16 + 16
}

// A lap comes back to where it began, so its leaps that end in a half come in pairs.
test "no tune's roughness ends in a quarter" (seed: u32) {
  expect roughness_in_quarters(random_tune(seed), 32) % 2 == 0
}

test "a stepping stone stays until the far note has gone" {
  growth = Growth(tune_of("C4:4 G4:1 D5:1 G4:2"), tune_of("C4:4 -:2 G4:2"))
  rough = growth.following(growth.changes.sorted_by(change => change.taken()?.start else 0))
  expect notation.write(rough.stages[1]) == "C4:4 -:1 D5:1 G4:2"
  expect notation.write(rough.smoothed().stages[1]) == "C4:4 G4:1 -:1 G4:2"
}

// Tries every order, and gives the least roughness that the stages from this one on add up to.
fn least_roughness(tune: Tune, remaining: [Change], lap_steps: Int) -> Int {
  var totals = List<Int>()
  for change in remaining {
    next = try_change(tune, change) else continue
    totals.push(least_roughness(next, remaining.filter(other => other != change), lap_steps))
  }

  roughness_in_quarters(tune, lap_steps) + (totals.min() else 0)
}

test "with up to six changes, no order is smoother" (seed: u32, other_seed: u32) {
  growth = Growth(opening_of(random_tune(seed), 3), opening_of(random_tune(other_seed), 3))
  expect growth.smoothed().roughness_in_quarters()
    == least_roughness(growth.tadpole, growth.changes, growth.lap_steps())
}
