// The buttons at the top of the page.
import browser
import icons { Icon }
import widgets/toasts
import ../rules/recipe { Recipe }
import ../state/black_keys
import ../state/editing
import ../state/history
import ../state/pond
import ./keys

action copy_link() {
  skip if running

  here = window.location
  query = Recipe.for_growth(pond.growth, black_keys.spelling).query()
  if await Clipboard.write("{here.origin}{here.pathname}{query}") {
    toasts.show("Copied a link to these tunes, with the changes in this order.", kind: :success)
  } else {
    toasts.show("This browser wouldn't let the page copy the link.", kind: :error)
  }
}

pub view Toolbar() {
  <div class="row" style.gap="0.1rem">
    <button class="ghost" disabled={not history.can_undo} on.click={editing.undo_last()}>
      <Icon name={icons.undo_2}/>"Undo"
    </button>
    <button class="ghost" disabled={not history.can_redo} on.click={editing.redo_last()}>
      <Icon name={icons.redo_2}/>"Redo"
    </button>
    <button class="ghost" data-tip="Exchange the two tunes" on.click={editing.swap_tunes()}>
      <Icon name={icons.arrow_up_down}/>"Swap"
    </button>
    <button class="ghost wide-only" on.click={keys.show_help()}>
      <Icon name={icons.keyboard}/>"Keys"
    </button>
    <button on.click={copy_link()}><Icon name={icons.link}/>"Copy link"</button>
  </div>
}
