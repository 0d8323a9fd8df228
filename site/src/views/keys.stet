// The page's shortcuts, and the dialog that explains them.
import widgets/dialog
import widgets/shortcuts { Command }
import ../state/editing
import ../state/player
import ../state/pond

type Action = play | linger | back | forward | undo | redo | help

const commands: List<Command<Action>> = [
  Command { id: Action.play, label: "Play or pause", keys: "p" },
  Command { id: Action.linger, label: "Linger, or go on", keys: "l" },
  Command { id: Action.back, label: "Go back a stage", keys: "," },
  Command { id: Action.forward, label: "Go forward a stage", keys: "." },
  Command { id: Action.undo, label: "Undo", keys: "mod+z" },
  Command { id: Action.redo, label: "Redo", keys: "mod+shift+z" },
  Command { id: Action.help, label: "Show these keys", keys: "?" },
]

var listener = shortcuts.Listener()
var shows_help = false

// Space plays too, unless it belongs to a control that has the focus. Any element that takes the
// focus from a button that's been disabled or removed has to call this.
pub fn play_on_space(event: KeyEvent) {
  if event.key == " " and event.target_is_self {
    event.prevent_default()
    if not event.repeat { player.play_or_pause() }
  }
}

pub fn press(event: KeyEvent) {
  play_on_space(event)
  wanted = @listener.press(event, commands) else return
  match wanted {
    :play => if not event.repeat { player.play_or_pause() }
    :linger => if not event.repeat { player.toggle_lingering() }
    :back => player.jump_to(pond.stage - 1)
    :forward => player.jump_to(pond.stage + 1)
    :undo => editing.undo_last()
    :redo => editing.redo_last()
    :help => show_help()
  }
}

pub fn show_help() { @shows_help = true }

pub view Help() {
  if not @shows_help { return }
  <dialog.Dialog aria-label="Keys" on.close={@shows_help = false}>
    <div class="stack">
      <h2>"Keys"</h2>
      <shortcuts.Sheet commands={commands}/>
      <h3>"On a grid"</h3>
      <p>
        "Type " <kbd>"A"</kbd> " to " <kbd>"G"</kbd> " to write a tune a beat at a time, and "
        <kbd>"Backspace"</kbd> " to take a note back. The arrows move the cursor, and "
        <kbd>"Enter"</kbd> " writes or erases there. With " <kbd>"Shift"</kbd>
        ", the arrows raise, lower, stretch or shorten a note."
      </p>
      <p>
        "Letters write white keys. " <kbd>"#"</kbd> " or " <kbd>"+"</kbd>
        " raises the note that Backspace would take back by a semitone, and " <kbd>"-"</kbd>
        " lowers it."
      </p>
      <button class="primary" on.click={@shows_help = false}>"Close"</button>
    </div>
  </dialog.Dialog>
}
