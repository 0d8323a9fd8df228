// Tunes that would otherwise have been lost, because others were put in their place.
import storage
import widgets/toasts
import ../rules/recipe { Recipe }

live saved = storage.slot("earlier", List<Recipe>())

pub live recipes = @saved.value

// Those that a reload would find. After a save has failed, none can be counted on.
pub fn stored_recipes() -> List<Recipe> {
  @saved.read_again()
  if @saved.has_failed { [] } else { @recipes }
}

// Returns false if the browser wouldn't store it.
pub fn set_aside(recipe: Recipe) -> Bool {
  put_in(recipe)
  if @saved.has_failed { return false }
  announce()
  true
}

// One press can set aside both a link's tunes and one's own, and this says so once.
action announce() {
  skip if running

  toasts.show("The tunes that you had before are kept under the pool.")
  await next_draw()
}

pub fn put_in(recipe: Recipe) {
  @saved.change(all => if not all.has(recipe) { all.push(recipe) })
}

pub fn let_go(recipe: Recipe) { @saved.change(all => all.retain(other => other != recipe)) }
