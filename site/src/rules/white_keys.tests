// Old links and saves hold their order as places in the list that matching gives, or leave it to
// Smooth. So tunes on the white keys have to keep their changes, their order and their roughness.
import codec
import random
import sha256 { sha256 }
import ./growth { Growth }
import ./recipe { Recipe }
import ./samples { tune_of }
import ./songbook { Song }
import ./words

fn random_score(seed: u32) -> Text {
  names = "- G3 A3 B3 C4 D4 E4 F4 G4 A4 B4 C5 D5 E5".words().list()
  var dice = random.new(seed), score = "", steps_left = 1 + dice.below(32)
  while steps_left > 0 {
    length = 1 + dice.below(min(4, steps_left))
    score.add("{names[dice.below(names.size)]}:{length} ")
    steps_left -= length
  }

  score
}

fn account_of(tadpole: Str, frog: Str) -> Text {
  growth = Growth(tune_of(tadpole), tune_of(frog)).smoothed()
  listed =
    growth.changes.map(change => "{words.describe(change, :sharps)} {words.place_of(change)}")
  roughness = words.roughness(growth.roughness_in_quarters())
  "{listed.join("; ")} {Recipe.for_growth(growth).query()} {roughness}\n"
}

// Each fingerprint was taken from the page as it was before it had black keys.
fn fingerprint(accounts: [Text]) -> Text { codec.hex(sha256(accounts.join(""))[..8]) }

test "any two songs on the white keys grow as they always have" {
  set_time_limit(120s)
  songs = [
    Song.twinkle, Song.frog_chorus, Song.london_bridge, Song.ode_to_joy, Song.frere_jacques,
    Song.old_macdonald, Song.korobeiniki, Song.frogspawn, Song.puddle_hop,
  ]
  expect fingerprint(songs.flat_map(from => songs.map(to => account_of(from.score, to.score))))
    == "35eff9de3a809b3a"
}

test "other tunes on the white keys grow as they always have" {
  set_time_limit(120s)
  accounts =
    List.filled_by(200, at => account_of(random_score(u32(at)), random_score(u32(at + 200))))
  expect fingerprint(accounts) == "9dc8f3d3fc36d2f8"
}
