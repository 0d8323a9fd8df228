// What's said and done under the pool.
import icons { Icon }
import ../rules/words
import ../state/black_keys
import ../state/player
import ../state/pond

pub view Caption() {
  <hgroup class="caption">
    <h2>
      {words.creature(pond.maturity)}
      <small>" stage {pond.stage} of {pond.growth.last_stage()}"</small>
    </h2>
    <p class="outlook">{outlook()}</p>
  </hgroup>
}

fn outlook() -> Text {
  if pond.next_change is some(change) {
    lead = if player.is_lingering { "Lingering before" } else { "Next" }
    return "{lead}: {words.describe(change, black_keys.spelling)} ({words.place_of(change)})"
  }

  if pond.stage > 0 { return "Fully grown. This is the frog tune." }
  "The two tunes are the same, so change one of them."
}

pub view Controls() {
  <Stepper/>
  <div class="transport">
    <button class="primary play" on.click={player.play_or_pause()}>
      <Icon name={if player.is_playing { icons.pause } else { icons.play }}/>
      if player.is_playing { "Pause" } else if player.is_finished { "Grow again" } else { "Play" }
    </button>
    <button class="linger" aria-pressed={player.is_lingering} on.click={player.toggle_lingering()}>
      <Icon name={icons.repeat}/>"Linger"
    </button>
    <Tempo/>
  </div>
}

view Tempo() {
  <label class="tempo">
    <input
      type="range"
      aria-label="Tempo"
      min="60"
      max="300"
      step="10"
      value={player.beats_a_minute}
      on.input={player.set_tempo(value)}
    />
    <span>"{player.beats_a_minute} bpm"</span>
  </label>
}

view Stepper() {
  <div class="stepper">
    <button
      class="ghost icon"
      aria-label="Previous stage"
      disabled={pond.stage == 0}
      on.click={player.jump_to(pond.stage - 1)}
    >
      <Icon name={icons.chevron_left}/>
    </button>
    <input
      type="range"
      aria-label="Stage"
      min="0"
      max={pond.growth.last_stage()}
      value={pond.stage}
      on.input={player.jump_to(value)}
    />
    <button
      class="ghost icon"
      aria-label="Next stage"
      disabled={pond.is_at_last_stage}
      on.click={player.jump_to(pond.stage + 1)}
    >
      <Icon name={icons.chevron_right}/>
    </button>
  </div>
}
