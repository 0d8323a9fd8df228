// The list of changes, in which each row leads to the stage that its change makes.
import icons { Icon }
import page
import extra/sortable
import ../rules/change { Change }
import ../rules/words
import ../state/black_keys
import ../state/editing
import ../state/player
import ../state/pond
import ./thumbnail { Thumbnail }

fn label(change: Change) -> Text {
  "{words.describe(change, black_keys.spelling)}, {words.place_of(change)}"
}

pub view ChangeList() {
  var known_stage: Int? = none

  // Whether the stage moved on while the list had to stay still.
  var is_behind = false

  // The mouse, and any fingers, that are on the list. `:hover` would stay true after a tap.
  var pointers = Set<Int>()

  live changes = pond.growth.changes
  live board = sortable.board(
    [@changes],
    change => change,
    label,
    on.move: editing.move_change(value.from.index, value.to.index),
  )
  live is_in_use = not @pointers.is_empty() or @board.holding is not none

  // The stage may get a new number, but the list stays where it is, under the pointer.
  fn leave_out(at: Int) {
    editing.leave_out(at)
    @known_stage = pond.stage
  }

  task follow_new_stage {
    restart on pond.stage

    if @known_stage != pond.stage { scroll_to_stage() }
    @known_stage = pond.stage
  }

  // This waits for a lap to end, since a list that moved as it was let go could misdirect a tap.
  task catch_up {
    restart on player.laps_played

    if @is_behind { scroll_to_stage() }
  }

  // Only the list is scrolled, so that the page doesn't jump while someone is reading or writing.
  action scroll_to_stage() {
    restart if running

    await next_draw()
    @is_behind = @is_in_use
    if @is_in_use { return }
    frame = page.rect("#stages") else return
    first = page.rect(".first-stage") else return
    row = page.rect("[aria-current=step]") else return
    if frame.y <= row.y and row.y + row.height <= frame.y + frame.height { return }
    Window.scroll("stages", 0, (row.y - first.y - frame.height / 2.0).to_int_clamped(low: 0))
  }

  <section class="changes panel">
    <header>
      <h2>{@changes.size.with_noun("change", "changes")}</h2>
      <span
        class="roughness"
        tabindex="0"
        data-tip="The leaps and silences of every stage, added up. Lower is smoother."
      >
        "Roughness {words.roughness(pond.growth.roughness_in_quarters())}"
      </span>
    </header>
    <fieldset class="orders" aria-label="Put the changes in order" disabled={@changes.size < 2}>
      <button class="small" on.click={editing.order_smoothly()}>"Smooth"</button>
      <button class="small" on.click={editing.order_by_time()}>"Start to end"</button>
      <button class="small" on.click={editing.shuffle()}>"Shuffle"</button>
    </fieldset>
    <div
      id="stages"
      class="stages"
      on.pointerenter={_ = @pointers.add(event.id)}
      on.pointerleave={_ = @pointers.swap_remove(event.id)}
    >
      <div class="first-stage"><StageButton stage={0}/></div>
      <sortable.Column board={@board} index={0} label="Changes">
        view row(change) {
          if @changes.find(change) is some(at) {
            <StageButton stage={at + 1}/>
            <button
              class="plain leave-out"
              aria-label="Leave out change {at + 1}"
              // Otherwise a press that slips a little would start to drag the row.
              on.pointerdown={event.stop_propagation()}
              on.click={leave_out(at)}
            >
              <Icon name={icons.x}/>
            </button>
          }
        }
      </sortable.Column>
    </div>
    <p class="hint">
      if @changes.is_empty() {
        "Once the tunes differ, their changes are listed here."
      } else {
        "Click a row to go there, or its × to leave that change out. Drag its handle to reorder."
      }
    </p>
  </section>
}

view StageButton(stage: Int) {
  live change = pond.growth.changes.get(stage - 1)

  tune = pond.growth.stages.get(stage) else return

  <button
    class="plain stage"
    class.reached={stage <= pond.stage}
    aria-current={if stage == pond.stage { "step" } else { "false" }}
    on.click={player.jump_to(stage)}
  >
    <span class="count">"{stage}"</span>
    <span class="what">
      if @change is some(change) {
        <span>{words.describe(change, black_keys.spelling)}</span>
        <small>{words.place_of(change)}</small>
      } else {
        <span>"The tadpole tune"</span>
      }
    </span>
    <Thumbnail tune={tune} come={@change?.given()} gone={@change?.taken()}/>
  </button>
}
