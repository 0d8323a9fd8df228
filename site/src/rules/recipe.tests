import random
import ./samples { random_tune, shuffled }

test "a recipe gives back the same growth, in the same order" (seed: u32, other_seed: u32) {
  var dice = random.new(seed)
  growth = shuffled(Growth(random_tune(seed), random_tune(other_seed)), edit dice)
  expect Spelling.all.all(spelling => Recipe.for_growth(growth, spelling).grow() == growth)
}

test "a link has no character that an address would change" (seed: u32, other_seed: u32) {
  recipe = Recipe.for_growth(Growth(random_tune(seed), random_tune(other_seed)), each(Spelling.all))
  parts = recipe.query().split('&').list()
  expect parts.size == 3
  for part in parts {
    value = (part.cut('=').1 else "?").replace("%23", "")
    expect value.bytes.all(byte => byte is 'A'..='G' | 'b' | '0'..='9' | ':' | '-' | '+')
  }
}

test "a damaged or unsafe order still gives every change, safely" {
  recipe = Recipe { tadpole: "C4:4", frog: "C4:2 E4:2", order: each("1 0", "1 1", "-1 99 x", "") }
  expect recipe.grow()?.stages.map(notation.write) == ["C4:4", "C4:2", "C4:2 E4:2"]
}

expect Recipe { tadpole: "C4:4", frog: "croak" }.grow() is none
