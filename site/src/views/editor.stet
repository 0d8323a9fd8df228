// The cards in which the two tunes are written.
import icons { Icon }
import widgets/menus
import ../rules/black_keys_choice { BlackKeys }
import ../rules/songbook { Song }
import ../rules/typing { fresh_cursor }
import ../state/black_keys
import ../state/editing
import ../state/player
import ../state/pond { Role }
import ./creature { Creature }
import ./grid { Grid }
import ./keys
import ./thumbnail { Thumbnail }

pub view Editors() {
  <div class="editors">
    <BlackKeysChoice/>
    for role in Role.all { <Editor role={role}/> }
    <p class="hint">
      <span class="swipe">"Swipe a grid sideways for its other bars. "</span>
      "Click to add a note. Drag it to move it, pull its end to stretch it, or click to erase it. "
      <b>"Cream notes"</b>
      " are in both tunes, and never move."
    </p>
  </div>
}

// Undo can disable Off while it has the focus, which then comes to the group.
view BlackKeysChoice() {
  <div class="black-keys">
    <span aria-hidden="true">"Black keys"</span>
    <div
      class="segmented"
      role="group"
      aria-label="Black keys"
      tabindex="-1"
      on.keydown={keys.play_on_space(event)}
    >
      for choice in BlackKeys.all {
        <button
          class="small"
          aria-pressed={choice == black_keys.choice}
          disabled={not choice.can_show(pond.growth)}
          on.click={black_keys.choose(choice)}
        >
          {choice.title}
        </button>
      }
    </div>
  </div>
}

view Editor(role: Role) {
  var cursor = fresh_cursor

  task keep_cursor_on_a_row {
    restart on black_keys.choice

    @cursor.settle(black_keys.choice)
  }

  fn clear() {
    editing.clear_tune(role)
    @cursor = fresh_cursor
  }

  <section class="editor panel from-{role.name}">
    <header>
      <svg class="mascot" viewBox="-72 -72 144 144" aria-hidden="true">
        <Creature maturity={role.maturity}/>
      </svg>
      <h2>"{role.title} tune"</h2>
      <div class="tools">
        <SongMenu role={role}/>
        <button
          class="small icon"
          aria-label="Hear the {role.name} tune"
          data-tip="Hear it once"
          on.click={player.play_once(role)}
        >
          <Icon name={icons.volume_2}/>
        </button>
        <button
          class="small icon"
          aria-label="Clear the {role.name} tune"
          data-tip="Clear"
          on.click={clear()}
        >
          <Icon name={icons.eraser}/>
        </button>
      </div>
    </header>
    <div class="scroller"><Grid role={role} cursor={edit @cursor}/></div>
  </section>
}

view SongMenu(role: Role) {
  live current = Song.all.first_where(song => song.tune() == pond.tune_of(role))

  <menus.Select class="small" aria-label="Song for the {role.name}">
    view label() { {@current?.title else "Your own tune"} }
    for song in Song.all {
      <menus.Option selected={@current == song} on.click={editing.choose_song(role, song)}>
        <Thumbnail tune={song.tune()}/>
        {song.title}
      </menus.Option>
    }
  </menus.Select>
}
