// Which tunes the page opens on.
import widgets/toasts
import ./black_keys
import ./history
import ./link
import ./pond { Pond }
import ./saving

// Opening a link saves nothing, and Undo leads from it back to one's own tunes. Those aren't shown
// until then, so they don't move Black keys.
pub fn show_first_tunes() {
  own = saving.own_pond()
  if link.read() is some(recipe) and recipe.grow() is some(linked) {
    black_keys.fit_to(linked, recipe.spelling())
    history.step(own, Pond { growth: linked, is_untouched_link: true })
    return
  }

  if link.is_in_address() {
    toasts.show("The tunes in that link couldn't be read.", kind: :error)
  }

  history.start_at(own)
}
