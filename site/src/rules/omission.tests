import random
import ./samples { is_same_match, opening_of, random_tune, shuffled }

test "the stage after any × agrees with a slow model" (seed: u32, other_seed: u32) {
  var dice = random.new(seed)
  matched = Growth(opening_of(random_tune(seed), 6), opening_of(random_tune(other_seed), 6))
  growth = shuffled(matched, edit dice)
  for at in 0..growth.changes.size {
    stage = dice.below(growth.stages.size)
    outcome = leave_out(growth, at, stage)
    left = outcome.growth.changes
    places = left.filter_map(later => growth.changes.find_where(was => is_same_match(later, was)))
    expect outcome.is_smoothed == (places.size < left.size)
    if outcome.is_smoothed {
      still_made = growth.changes[..stage].count(change => change != growth.changes[at])
      expect outcome.stage == min(left.size, still_made)
    } else {
      expect outcome.stage == places.count(place => place < stage)
    }
  }
}
