// Puts one pond in the place of another, and keeps the way back for Undo.
import extra/undo
import ./black_keys
import ./pond { Pond }

pub type Direction = back | forward

var steps = undo.History<Pond>.new(max_steps: 200)

pub live can_undo = @steps.can_undo()
pub live can_redo = @steps.can_redo()

// Undo will lead from `next` to `before`.
pub fn step(before: Pond, next: Pond) {
  @steps.record(before)
  show(next)
}

// Returns false if there's no step to take that way.
pub fn retrace(direction: Direction) -> Bool {
  var recalled = copy pond.current
  has_moved = match direction {
    :back => @steps.undo(edit recalled)
    :forward => @steps.redo(edit recalled)
  }

  if not has_moved { return false }

  // A reordering leaves the pool at its stage, and so do its Undo and Redo.
  is_reordering = pond.has_tunes(recalled.growth.tadpole, recalled.growth.frog)
  show(if is_reordering { Pond { ..recalled, stage: pond.stage } } else { recalled })
  true
}

pub fn forget() { @steps.clear() }

pub fn start_at(first: Pond) {
  forget()
  show(first)
}

// A black key that arrives while Black keys is Off gives Sharps. Whoever knows how it was spelled
// fits Black keys to it first.
fn show(next: Pond) {
  pond.show(next)
  black_keys.fit_to(next.growth, :sharps)
}
