// The button that keeps a creature, those that have been kept, and any tunes that were set aside.
import icons { Icon }
import widgets/menus
import widgets/toasts
import ../rules/notation
import ../rules/recipe { Recipe }
import ../rules/words
import ../state/black_keys
import ../state/earlier
import ../state/editing
import ../state/jar { Kept }
import ../state/pond { Role }
import ./creature { Creature }
import ./keys
import ./thumbnail { Thumbnail }

fn keep() {
  jar.keep(pond.tune, pond.maturity)
  editing.start_from_here()

  // The button is now disabled, and would swallow any key until the browser's next frame.
  Window.focus("shelf")
}

action let_go(creature: Kept) {
  overlap if running

  jar.let_go(creature)
  if await toasts.show_with_button("It swam away.", "Catch it") { jar.put_in(creature) }
}

action let_tunes_go(recipe: Recipe) {
  overlap if running

  earlier.let_go(recipe)
  if await toasts.show_with_button("They swam away.", "Catch them") { earlier.put_in(recipe) }
}

pub view Shelf() {
  <div
    id="shelf"
    class="shelf"
    role="group"
    aria-label="Kept creatures"
    tabindex="-1"
    on.keydown={keys.play_on_space(event)}
  >
    <button class="keep" disabled={pond.stage == 0} on.click={keep()}>
      <Icon name={icons.sprout}/>"Keep as the new tadpole"
    </button>
    for creature in jar.creatures { <KeptCreature creature={creature}/> }
    for at, recipe in earlier.recipes key recipe {
      <EarlierTunes recipe={recipe} title="Earlier tunes {at + 1}"/>
    }
  </div>
}

view KeptCreature(creature: Kept) {
  tune = notation.parse(creature.score) else return
  name = "{words.creature(creature.maturity)} that sings {words.pitches(tune, black_keys.spelling)}"

  <menus.Menu class="kept" aria-label={name} data-tip={name}>
    view label() {
      <svg class="likeness" viewBox="-68 -68 136 136" aria-hidden="true">
        <Creature maturity={creature.maturity}/>
      </svg>
      <Thumbnail tune={tune}/>
    }
    for role in Role.all {
      <menus.MenuItem on.click={editing.use_creature(role, tune)}>
        "Use as the {role.name}"
      </menus.MenuItem>
    }
    <menus.MenuItem on.click={let_go(creature)}>"Let it go"</menus.MenuItem>
  </menus.Menu>
}

view EarlierTunes(recipe: Recipe, title: Str) {
  live regrown = recipe.grow()

  growth = @regrown else return

  <menus.Menu
    class="earlier"
    data-tip="From {words.pitches(growth.tadpole, black_keys.spelling)} to {words.pitches(growth.frog, black_keys.spelling)}"
  >
    view label() {
      {title}
      <Thumbnail tune={growth.tadpole}/>
      <Thumbnail tune={growth.frog}/>
    }
    <menus.MenuItem on.click={editing.bring_back(growth)}>"Bring them back"</menus.MenuItem>
    <menus.MenuItem on.click={let_tunes_go(recipe)}>"Let them go"</menus.MenuItem>
  </menus.Menu>
}
