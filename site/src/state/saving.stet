// One's own tunes, which the browser keeps and other tabs share.
import storage
import ../rules/growth { Growth }
import ../rules/recipe { Recipe }
import ../rules/songbook { Song }
import ./black_keys
import ./earlier
import ./history
import ./link
import ./pond { Pond }

const first_recipe = Recipe { tadpole: Song.twinkle.score, frog: Song.ode_to_joy.score }

live saved = storage.slot("pond", first_recipe, on.outside_change: follow_other_tab())

fn first_growth() -> Growth { first_recipe.grow() else panic("every score is a tune") }

pub fn own_pond() -> Pond { Pond { growth: @saved.value.grow() else first_growth() } }

// A save may only replace the growth that was showing before the person changed it. If another is
// saved, as when the change was to a link's tunes, that one is set aside first.
pub fn save(before_change: Growth?) {
  // Another tab may have saved this very moment. If this one follows it, the change is dropped.
  @saved.read_again()
  if @saved.found is some(recipe) and recipe.grow() is some(other) {
    if other != before_change and other != pond.growth and other != first_growth() {
      if not earlier.set_aside(recipe) { return }
    }
  }

  black_keys.save()
  @saved.set(Recipe.for_growth(pond.growth))

  // Otherwise a reload would bring back the link's tunes.
  link.remove_from_address()
}

// A link's tunes stay. Either way, Undo is emptied so that it can't erase the other tab's work.
fn follow_other_tab() {
  if link.is_in_address() { history.forget() } else { history.start_at(own_pond()) }
}
