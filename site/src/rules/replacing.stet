// Whether putting other tunes on the grids would lose one that's there now.
import ./growth { Growth }
import ./notation
import ./recipe { Recipe }
import ./songbook { Song }
import ./tune { Tune }

// `creatures` has the scores of the kept creatures.
pub fn loses_a_tune(before: Growth, after: Growth, creatures: [Text], earlier: [Recipe]) -> Bool {
  [before.tadpole, before.frog].any(
    tune => not tune.notes().is_empty() and not is_elsewhere(tune, after, creatures, earlier)
  )
}

fn is_elsewhere(tune: Tune, after: Growth, creatures: [Text], earlier: [Recipe]) -> Bool {
  tune == after.tadpole
    or tune == after.frog
    or Song.all.any(song => song.tune() == tune)
    or creatures.any(score => notation.parse(score) == tune)
    or earlier.any(recipe => recipe.has(tune))
}
