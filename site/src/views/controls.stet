// What's said and done under the pool.
import icons { Icon }
import ../rules/words
import ../state/pond

pub view Caption() {
  <hgroup class="caption">
    <h2>
      {words.creature(pond.maturity)}
      <small>" stage {pond.stage} of {pond.growth.last_stage()}"</small>
    </h2>
    <p class="outlook">{outlook()}</p>
  </hgroup>
}

fn outlook() -> Text {
  if pond.next_change is some(change) {
    return "Next: {words.describe(change)} ({words.place_of(change)})"
  }

  if pond.stage > 0 { return "Fully grown. This is the frog tune." }
  "The two tunes are the same, so change one of them."
}

pub view Controls() {
  <div class="stepper">
    <button
      class="ghost icon"
      aria-label="Previous stage"
      disabled={pond.stage == 0}
      on.click={pond.go_to(pond.stage - 1)}
    >
      <Icon name={icons.chevron_left}/>
    </button>
    <input
      type="range"
      aria-label="Stage"
      min="0"
      max={pond.growth.last_stage()}
      value={pond.stage}
      on.input={pond.go_to(value)}
    />
    <button
      class="ghost icon"
      aria-label="Next stage"
      disabled={pond.is_at_last_stage}
      on.click={pond.go_to(pond.stage + 1)}
    >
      <Icon name={icons.chevron_right}/>
    </button>
  </div>
}
