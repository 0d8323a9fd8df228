// The two tunes, the order of the changes between them, and the stage that the pool is at.
import router
import storage
import extra/undo
import widgets/toasts
import ../rules/growth { Growth }
import ../rules/recipe { Recipe }
import ../rules/songbook { Song }
import ../rules/tune { Tune }
import ./black_keys
import ./earlier

pub table Role | title: Str | maturity: F64 {
  tadpole      | "Tadpole"  | 0.0
  frog         | "Frog"     | 1.0
}

// A pond is linked if it's just as a link gave it.
pub data Pond { growth: Growth, stage: Int = 0, is_linked: Bool = false }
  where 0 <= stage <= growth.last_stage()

const first_recipe = Recipe { tadpole: Song.twinkle.score, frog: Song.ode_to_joy.score }

live saved = storage.slot("pond", first_recipe, on.outside_change: follow_other_tab())
pub var current = saved_pond()
var history = undo.History<Pond>.new(max_steps: 200)

// Counts the times that another order of the same changes has put another tune in the pool.
pub var retunings = 0

pub live growth = @current.growth
pub live stage = @current.stage
pub live tune = @current.growth.stages[@current.stage]
pub live lap_steps = @growth.lap_steps()
pub live maturity = @growth.maturity(@stage)
pub live is_at_last_stage = @stage == @growth.last_stage()
pub live latest_change = @growth.changes.get(@stage - 1)
pub live next_change = @growth.changes.get(@stage)
pub live can_undo = @history.can_undo()
pub live can_redo = @history.can_redo()

pub fn go_to(wanted: Int) { @current.stage = wanted.clamp(0, @growth.last_stage()) }

pub fn tune_of(role: Role) -> Tune {
  if role == :tadpole { @growth.tadpole } else { @growth.frog }
}

pub fn has_tunes(tadpole: Tune, frog: Tune) -> Bool {
  tadpole == @growth.tadpole and frog == @growth.frog
}

pub fn commit(next: Pond) {
  if next.growth == @growth { return }
  changed = @growth
  @history.record(@current)
  show(next)
  save(changed)
}

// A black key that arrives while Black keys is Off gives Sharps. Whoever knows how it was spelled
// fits Black keys to it first.
fn show(next: Pond) {
  is_reordering = has_tunes(next.growth.tadpole, next.growth.frog)
  if is_reordering and next.growth.stages[next.stage] != @tune { @retunings += 1 }
  @current = next
  black_keys.fit_to(next.growth, :sharps)
}

pub fn undo_last() {
  changed = @growth
  var recalled = copy @current
  if not @history.undo(edit recalled) { return }
  recall(recalled)
  save(changed)
}

// Going forward to a link's tunes only opens it again, which is no change to one's own.
pub fn redo_last() {
  changed = @growth
  var recalled = copy @current
  if not @history.redo(edit recalled) { return }
  recall(recalled)
  save(if @current.is_linked { none } else { changed })
}

// A reordering leaves the pool at its stage, and so do its Undo and Redo.
fn recall(recalled: Pond) {
  is_reordering = has_tunes(recalled.growth.tadpole, recalled.growth.frog)
  show(if is_reordering { Pond { ..recalled, stage: @stage } } else { recalled })
}

// A save may only replace the growth that the person has just changed. If another is saved, as when
// the change was to a link's tunes, that one is set aside first.
fn save(changed: Growth?) {
  // Another tab may have saved this very moment. If this one follows it, the change is dropped.
  @saved.read_again()
  if @saved.found is some(recipe) and recipe.grow() is some(other) {
    if other != changed and other != @growth and other != first_growth() {
      if not earlier.set_aside(recipe) { return }
    }
  }

  black_keys.save()
  @saved.set(Recipe.for_growth(@growth))

  // A link's tunes come out of the address, or a reload would bring them back.
  if is_from_link() { router.replace("?") }
}

fn first_growth() -> Growth { first_recipe.grow() else panic("every score is a tune") }

fn saved_pond() -> Pond { Pond { growth: @saved.value.grow() else first_growth() } }

// The history is cleared so that Undo can't erase the other tab's work.
fn follow_other_tab() {
  @history.clear()
  if not is_from_link() { show(saved_pond()) }
}

fn is_from_link() -> Bool { router.query("tadpole") is not none }

// Opening a link saves nothing, and Undo leads from it back to one's own tunes.
task open_link {
  if linked_recipe() is some(recipe) and recipe.grow() is some(linked) {
    @history.record(@current)
    black_keys.fit_to(linked, recipe.spelling())
    show(Pond { growth: linked, is_linked: true })
    return
  }

  if is_from_link() {
    toasts.show("The tunes in that link couldn't be read.", kind: :error)
  }

  // One's own tunes only move Black keys once it's clear that no link takes their place.
  black_keys.fit_to(@growth, :sharps)
}

fn linked_recipe() -> Recipe? {
  (tadpole, frog) = (try router.query("tadpole"), try router.query("frog"))
  Recipe { tadpole, frog, order: router.query("order") else "" }
}
