// Saved tunes that would otherwise have been lost, because others were saved in their place.
import storage
import ../rules/recipe { Recipe }

live saved = storage.slot("earlier", List<Recipe>())

pub live recipes = @saved.value

// Returns false if the browser wouldn't store it.
pub fn set_aside(recipe: Recipe) -> ignorable Bool {
  @saved.change(all => if not all.has(recipe) { all.push(recipe) })
  not @saved.has_failed
}

pub fn let_go(recipe: Recipe) { @saved.change(all => all.retain(other => other != recipe)) }
