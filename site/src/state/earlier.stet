// Tunes that would otherwise have been lost, because others were put in their place.
import storage
import ../rules/recipe { Recipe }

live saved = storage.slot("earlier", List<Recipe>())

pub live recipes = @saved.value

// Those that a reload would find. After a save has failed, none can be counted on.
pub fn stored_recipes() -> List<Recipe> {
  @saved.read_again()
  if @saved.has_failed { [] } else { @recipes }
}

// Returns false if the browser wouldn't store it.
pub fn set_aside(recipe: Recipe) -> ignorable Bool {
  @saved.change(all => if not all.has(recipe) { all.push(recipe) })
  not @saved.has_failed
}

pub fn let_go(recipe: Recipe) { @saved.change(all => all.retain(other => other != recipe)) }
