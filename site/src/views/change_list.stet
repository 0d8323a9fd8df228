// The list of changes, in which each row leads to the stage that its change makes.
import icons { Icon }
import extra/sortable
import ../rules/change { Change }
import ../rules/words
import ../state/black_keys
import ../state/editing
import ../state/player
import ../state/pond
import ./stage_scroller { StageScroller }
import ./thumbnail { Thumbnail }

fn label(change: Change) -> Text {
  "{words.describe(change, black_keys.spelling)}, {words.place_of(change)}"
}

pub view ChangeList() {
  live changes = pond.growth.changes

  // It's a board of one column because a board says whether a row is held, and `Sortable` doesn't.
  live board = sortable.board(
    [@changes],
    change => change,
    label,
    on.move: editing.move_change(value.from.index, value.to.index),
  )

  <section class="changes panel">
    <header>
      <h2>{@changes.size.with_noun("change", "changes")}</h2>
      <span
        class="roughness"
        tabindex="0"
        data-tip="The leaps and silences of every stage, added up. Lower is smoother."
      >
        "Roughness {words.roughness(pond.growth.roughness_in_quarters())}"
      </span>
    </header>
    <fieldset class="orders" aria-label="Put the changes in order" disabled={@changes.size < 2}>
      <button class="small" on.click={editing.order_smoothly()}>"Smooth"</button>
      <button class="small" on.click={editing.order_by_time()}>"Start to end"</button>
      <button class="small" on.click={editing.shuffle()}>"Shuffle"</button>
    </fieldset>
    <StageScroller class="stages" is_row_held={@board.holding is not none}>
      <div class="first-stage"><StageButton stage={0}/></div>
      <sortable.Column board={@board} index={0} label="Changes">
        view row(change) {
          if @changes.find(change) is some(at) {
            <StageButton stage={at + 1}/>
            <button
              class="plain leave-out"
              aria-label="Leave out change {at + 1}"
              // Otherwise a press that slips a little would start to drag the row.
              on.pointerdown={event.stop_propagation()}
              on.click={editing.leave_out(at)}
            >
              <Icon name={icons.x}/>
            </button>
          }
        }
      </sortable.Column>
    </StageScroller>
    <p class="hint">
      if @changes.is_empty() {
        "Once the tunes differ, their changes are listed here."
      } else {
        "Click a row to go there, or its × to leave that change out. Drag its handle to reorder."
      }
    </p>
  </section>
}

view StageButton(stage: Int) {
  live change = pond.growth.changes.get(stage - 1)

  tune = pond.growth.stages.get(stage) else return

  <button
    class="plain stage"
    class.reached={stage <= pond.stage}
    aria-current={if stage == pond.stage { "step" } else { "false" }}
    on.click={player.jump_to(stage)}
  >
    <span class="count">"{stage}"</span>
    <span class="what">
      if @change is some(change) {
        <span>{words.describe(change, black_keys.spelling)}</span>
        <small>{words.place_of(change)}</small>
      } else {
        <span>"The tadpole tune"</span>
      }
    </span>
    <Thumbnail tune={tune} come={@change?.given()} gone={@change?.taken()}/>
  </button>
}
