// What the listener can do to the tunes and their order. Each is saved, and is one step for Undo.
import random
import widgets/toasts
import ../rules/growth { Growth }
import ../rules/leaving_out
import ../rules/notation { Spelling }
import ../rules/recipe { Recipe }
import ../rules/replacing { loses_a_tune }
import ../rules/songbook { Song }
import ../rules/tune { Tune }
import ../rules/words
import ./black_keys
import ./earlier
import ./history { Direction }
import ./jar
import ./pond { Pond, Role }
import ./saving

fn commit(next: Pond) {
  before = pond.current
  if next.growth == before.growth { return }
  history.step(before, next)
  saving.save(before.growth)
}

pub fn undo_last() { retrace(:back) }
pub fn redo_last() { retrace(:forward) }

fn retrace(direction: Direction) {
  before = pond.growth
  if not history.retrace(direction) { return }

  // Going forward to a link's tunes only opens it again, which is no change to one's own.
  reopens_link = direction == :forward and pond.current.is_untouched_link
  saving.save(if reopens_link { none } else { before })
}

// This is for writing on a grid, which sets nothing aside.
pub fn write_tune(role: Role, written: Tune, spelling: Spelling) {
  next = with_tune(role, written)
  black_keys.fit_to(next.growth, spelling)
  commit(next)
}

pub fn clear_tune(role: Role) { commit(with_tune(role, Tune())) }

pub fn swap_tunes() { commit(with_tunes(pond.growth.frog, pond.growth.tadpole)) }

fn with_tune(role: Role, given: Tune) -> Pond {
  if role == :tadpole {
    with_tunes(given, pond.growth.frog)
  } else {
    with_tunes(pond.growth.tadpole, given)
  }
}

// The stages in between are all new, so the pool starts over, unless it's showing the frog.
fn with_tunes(tadpole: Tune, frog: Tune) -> Pond {
  if pond.has_tunes(tadpole, frog) { return pond.current }
  regrown = Growth(tadpole, frog).smoothed()
  shows_frog = pond.stage > 0 and pond.is_at_last_stage
  Pond { growth: regrown, stage: if shows_frog { regrown.last_stage() } else { 0 } }
}

pub fn choose_song(role: Role, song: Song) {
  next = with_tune(role, song.tune())
  if not make_way_for(next) { return }
  black_keys.fit_to(next.growth, song.spelling())
  commit(next)
}

pub fn use_creature(role: Role, tune: Tune) { replace_with(with_tune(role, tune)) }

pub fn start_from_here() {
  replace_with(Pond { growth: pond.growth.from_stage(pond.stage) })
}

pub fn bring_back(regrown: Growth) { replace_with(Pond { growth: regrown }) }

fn replace_with(next: Pond) {
  if make_way_for(next) { commit(next) }
}

// A tune that's nowhere else may only be replaced once its pair has been set aside. Returns false,
// and says so, if that couldn't be done.
fn make_way_for(next: Pond) -> Bool {
  is_at_risk = loses_a_tune(pond.growth, next.growth, jar.stored_scores(), earlier.stored_recipes())
  if not is_at_risk or earlier.set_aside(Recipe.for_growth(pond.growth)) { return true }
  toasts.show("Your tunes couldn't be kept under the pool, so they weren't replaced.", kind: :error)
  false
}

// How far the stage's number has dropped, in all, as changes were left out.
var stages_dropped = 0

// This changes just when the pool goes to another stage, and not when a × gives it a new number.
pub live steady_stage = pond.stage + @stages_dropped

// This is an edit of the frog too, but one that keeps the order and the pool's place in it.
pub fn leave_out(at: Int) {
  old_stage = pond.stage
  outcome = leaving_out.leave_out(pond.growth, at, old_stage)
  commit(Pond { growth: outcome.growth, stage: outcome.stage })
  @stages_dropped += old_stage - pond.stage
  if words.side_effects(outcome) is some(news) { toasts.show(news) }
}

fn reorder(reordered: Growth) { commit(Pond { growth: reordered, stage: pond.stage }) }

pub fn order_smoothly() { reorder(pond.growth.smoothed()) }

pub fn order_by_time() {
  reorder(pond.growth.following(pond.growth.changes.sorted_by(change => change.start())))
}

pub fn shuffle() {
  var wish = copy pond.growth.changes, dice = random.new(u32(Random.below(1 << 32)))
  dice.shuffle(edit wish)
  reorder(pond.growth.following(wish))
}

// The list tells a screen reader where the row was dropped, so if it lands elsewhere, the toast
// that's heard next says where.
pub fn move_change(from: Int, to: Int) {
  change = pond.growth.changes[from]
  reordered = pond.growth.with_change_moved(from, to)
  place = reordered.changes.find(change) else panic("a move loses no change")
  reorder(reordered)
  if words.shortfall(to, place, pond.growth.changes.size) is some(news) { toasts.show(news) }
}
