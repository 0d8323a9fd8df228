// The two tunes, the order of the changes between them, and the stage that the pool is at.
import random
import router
import storage
import extra/undo
import widgets/toasts
import ../rules/growth { Growth }
import ../rules/leaving_out
import ../rules/notation { Spelling }
import ../rules/recipe { Recipe }
import ../rules/replacing { loses_a_tune }
import ../rules/songbook { Song }
import ../rules/tune { Tune }
import ../rules/words
import ./black_keys
import ./earlier
import ./jar

pub table Role | title: Str | maturity: F64 {
  tadpole      | "Tadpole"  | 0.0
  frog         | "Frog"     | 1.0
}

// A pond is linked if it's just as a link gave it.
data Pond { growth: Growth, stage: Int = 0, is_linked: Bool = false }
  where 0 <= stage <= growth.last_stage()

const first_recipe = Recipe { tadpole: Song.twinkle.score, frog: Song.ode_to_joy.score }

live saved = storage.slot("pond", first_recipe, on.outside_change: follow_other_tab())
var pond = saved_pond()
var history = undo.History<Pond>.new(max_steps: 200)

// Counts the times that another order of the same changes has put another tune in the pool.
pub var retunings = 0

pub live growth = @pond.growth
pub live stage = @pond.stage
pub live tune = @pond.growth.stages[@pond.stage]
pub live lap_steps = @growth.lap_steps()
pub live maturity = @growth.maturity(@stage)
pub live is_at_last_stage = @stage == @growth.last_stage()
pub live latest_change = @growth.changes.get(@stage - 1)
pub live next_change = @growth.changes.get(@stage)
pub live can_undo = @history.can_undo()
pub live can_redo = @history.can_redo()

pub fn go_to(wanted: Int) { @pond.stage = wanted.clamp(0, @growth.last_stage()) }

pub fn tune_of(role: Role) -> Tune {
  if role == :tadpole { @growth.tadpole } else { @growth.frog }
}

// This is for writing on a grid, which sets nothing aside.
pub fn edit_tune(role: Role, written: Tune, spelling: Spelling = :sharps) {
  commit(with_tune(role, written), spelling)
}

pub fn replace_tune(role: Role, chosen: Tune, spelling: Spelling = :sharps) {
  replace_with(with_tune(role, chosen), spelling)
}

// This is an edit of the frog too, but one that keeps the order and the pool's place in it.
pub fn leave_out(at: Int) {
  outcome = leaving_out.leave_out(@growth, at, @stage)
  commit(Pond { growth: outcome.growth, stage: outcome.stage })
  if words.side_effects(outcome) is some(news) { toasts.show(news) }
}

pub fn swap_tunes() { commit(with_tunes(@growth.frog, @growth.tadpole)) }

fn with_tune(role: Role, given: Tune) -> Pond {
  if role == :tadpole {
    with_tunes(given, @growth.frog)
  } else {
    with_tunes(@growth.tadpole, given)
  }
}

// The stages in between are all new, so the pool starts over, unless it's showing the frog.
fn with_tunes(tadpole: Tune, frog: Tune) -> Pond {
  if tadpole == @growth.tadpole and frog == @growth.frog { return @pond }
  regrown = Growth(tadpole, frog).smoothed()
  shows_frog = @stage > 0 and @is_at_last_stage
  Pond { growth: regrown, stage: if shows_frog { regrown.last_stage() } else { 0 } }
}

pub fn start_from_here() { replace_with(Pond { growth: @growth.from_stage(@stage) }) }

pub fn bring_back(regrown: Growth) { replace_with(Pond { growth: regrown }) }

// A tune that's nowhere else is only replaced once its pair has been set aside.
fn replace_with(next: Pond, spelling: Spelling = :sharps) {
  is_at_risk = loses_a_tune(@growth, next.growth, jar.stored_scores(), earlier.stored_recipes())
  if is_at_risk and not set_aside(Recipe.for_growth(@growth)) {
    toasts.show(
      "Your tunes couldn't be kept under the pool, so they weren't replaced.",
      kind: :error,
    )
    return
  }

  commit(next, spelling)
}

// Returns false if the browser wouldn't store it.
fn set_aside(recipe: Recipe) -> Bool {
  if not earlier.set_aside(recipe) { return false }
  announce_earlier_tunes()
  true
}

// One press can set aside both a link's tunes and one's own, and this says so once.
action announce_earlier_tunes() {
  skip if running

  toasts.show("The tunes that you had before are kept under the pool.")
  await next_draw()
}

fn reorder(reordered: Growth) { commit(Pond { growth: reordered, stage: @stage }) }

pub fn order_smoothly() { reorder(@growth.smoothed()) }

pub fn order_by_time() {
  reorder(@growth.following(@growth.changes.sorted_by(change => change.start())))
}

pub fn shuffle() {
  var wish = copy @growth.changes, dice = random.new(u32(Random.below(1 << 32)))
  dice.shuffle(edit wish)
  reorder(@growth.following(wish))
}

// Returns the place where the change lands, which falls short if no safe order has it at `to`.
pub fn move_change(from: Int, to: Int) -> Int {
  change = @growth.changes[from]
  reordered = @growth.with_change_moved(from, to)
  place = reordered.changes.find(change) else panic("a move loses no change")
  reorder(reordered)
  place
}

fn commit(next: Pond, spelling: Spelling = :sharps) {
  if next.growth == @growth { return }
  changed = @growth
  @history.record(@pond)
  show(next, spelling)
  save(changed)
}

// The spelling is for any black key that arrives while Black keys is Off.
fn show(next: Pond, spelling: Spelling = :sharps) {
  if has_same_tunes(next) and next.growth.stages[next.stage] != @tune { @retunings += 1 }
  @pond = next
  black_keys.fit_to(next.growth, spelling)
}

fn has_same_tunes(other: Pond) -> Bool {
  other.growth.tadpole == @growth.tadpole and other.growth.frog == @growth.frog
}

pub fn undo_last() {
  changed = @growth
  var recalled = copy @pond
  if not @history.undo(edit recalled) { return }
  recall(recalled)
  save(changed)
}

// Going forward to a link's tunes only opens it again, which is no change to one's own.
pub fn redo_last() {
  changed = @growth
  var recalled = copy @pond
  if not @history.redo(edit recalled) { return }
  recall(recalled)
  save(if @pond.is_linked { none } else { changed })
}

// A reordering leaves the pool at its stage, and so do its Undo and Redo.
fn recall(recalled: Pond) {
  show(if has_same_tunes(recalled) { Pond { ..recalled, stage: @stage } } else { recalled })
}

// A save may only replace the growth that the person has just changed. If another is saved, as when
// the change was to a link's tunes, that one is set aside first.
fn save(changed: Growth?) {
  // Another tab may have saved this very moment. If this one follows it, the change is dropped.
  @saved.read_again()
  if @saved.found is some(recipe) and recipe.grow() is some(other) {
    if other != changed and other != @growth and other != first_growth() {
      if not set_aside(recipe) { return }
    }
  }

  black_keys.save()
  @saved.set(Recipe.for_growth(@growth))

  // A link's tunes come out of the address, or a reload would bring them back.
  if is_from_link() { router.replace("?") }
}

fn first_growth() -> Growth { first_recipe.grow() else panic("every score is a tune") }

fn saved_pond() -> Pond { Pond { growth: @saved.value.grow() else first_growth() } }

// The history is cleared so that Undo can't erase the other tab's work.
fn follow_other_tab() {
  @history.clear()
  if not is_from_link() { show(saved_pond()) }
}

fn is_from_link() -> Bool { router.query("tadpole") is not none }

// Opening a link saves nothing, and Undo leads from it back to one's own tunes.
task open_link {
  if linked_recipe() is some(recipe) and recipe.grow() is some(linked) {
    @history.record(@pond)
    show(Pond { growth: linked, is_linked: true }, recipe.spelling())
    return
  }

  if is_from_link() {
    toasts.show("The tunes in that link couldn't be read.", kind: :error)
  }

  // One's own tunes only move Black keys once it's clear that no link takes their place.
  black_keys.fit_to(@growth, :sharps)
}

fn linked_recipe() -> Recipe? {
  (tadpole, frog) = (try router.query("tadpole"), try router.query("frog"))
  Recipe { tadpole, frog, order: router.query("order") else "" }
}
