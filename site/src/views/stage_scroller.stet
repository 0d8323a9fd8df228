// The frame that scrolls the list of changes, to follow the stage.
import page
import ../state/editing
import ../state/player

// The list scrolls to each stage that the pool goes to. If it's in use, it stays still, and tries
// again as each lap ends, since a list that moved as it was let go could misdirect a tap.
pub view StageScroller(is_row_held: Bool, children: view(), ...div) {
  // The mouse, and any fingers, that are on the list. `:hover` would stay true after a tap.
  var pointers = Set<Int>()

  // This is none while the list is behind.
  var caught_up_with: Int? = none

  task follow_stage {
    restart on editing.steady_stage, player.laps_played

    if @caught_up_with == editing.steady_stage { return }
    @caught_up_with = none
    await next_draw()
    if is_row_held or not @pointers.is_empty() { return }
    @caught_up_with = editing.steady_stage
    scroll_to_stage()
  }

  <div
    id="stages"
    on.pointerenter={_ = @pointers.add(event.id)}
    on.pointerleave={_ = @pointers.swap_remove(event.id)}
    ...
  >
    children()
  </div>
}

// Only the list is scrolled, so that the page doesn't jump while someone is reading or writing.
fn scroll_to_stage() {
  frame = page.rect("#stages") else return
  first = page.rect(".first-stage") else return
  row = page.rect("[aria-current=step]") else return
  if frame.y <= row.y and row.y + row.height <= frame.y + frame.height { return }
  Window.scroll("stages", 0, (row.y - first.y - frame.height / 2.0).to_int_clamped(low: 0))
}
