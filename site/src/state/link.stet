// The link in the page's address.
import router
import ../rules/recipe { Recipe }

// This is true of a link that can't be read too. It lasts until the first save, which Undo doesn't
// take back, whereas `Pond.is_untouched_link` is about the tunes that are showing.
pub fn is_in_address() -> Bool { router.query("tadpole") is not none }

pub fn read() -> Recipe? {
  (tadpole, frog) = (try router.query("tadpole"), try router.query("frog"))
  Recipe { tadpole, frog, order: router.query("order") else "" }
}

pub fn remove_from_address() {
  if is_in_address() { router.replace("?") }
}
