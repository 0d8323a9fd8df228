// The grid on which a tune is written with the pointer or the keys.
import ../rules/note { Note }
import ../rules/typing { Cursor, Draft, spelling_of }
import ../rules/writing { Gesture, Grip, note_in }
import ../state/black_keys
import ../state/editing
import ../state/player
import ../state/pond { Role }
import ./sheet { CursorBox, Handle, NoteBox, Paper, Spot, WrittenNote }

// The pointer's id keeps a second finger from taking over the first one's gesture.
data Press { pointer: Int, gesture: Gesture }

pub view Grid(role: Role, edit cursor: Cursor) {
  var press: Press? = none

  live tune = pond.tune_of(role)
  live shown = @press?.gesture.preview(@tune) else @tune
  live other_tune = pond.tune_of(if role == :tadpole { :frog } else { :tadpole })

  fn begin(event: PointerEvent) {
    spot = Spot(event)
    if event.button != 0 or spot.is_in_margin() or @press is not none { return }
    cell = spot.nearest_cell()
    gesture = Gesture { grip: grip_on(note_in(@tune, cell), spot), from: cell, to: cell }
    @press = Press { pointer: event.id, gesture }

    // A finger may only be starting to scroll, so its note isn't heard until it lifts.
    if not event.touch { player.audition(cell.pitch, role) }
  }

  fn follow(event: PointerEvent) {
    if edit @press is some(press) and press.pointer == event.id {
      pitch = press.gesture.note().pitch
      press.gesture.move_to(Spot(event).nearest_cell())
      if press.gesture.note().pitch != pitch { player.audition(press.gesture.note().pitch, role) }
    }
  }

  fn finish(event: PointerEvent) {
    Press { pointer, gesture } = @press else return
    if pointer != event.id { return }
    if event.touch { player.audition(gesture.note().pitch, role) }
    editing.write_tune(role, gesture.finish(@tune), black_keys.spelling)
    @cursor = Cursor.on(gesture.note())
    @press = none
  }

  fn type_key(event: KeyEvent) {
    // Some keyboards type # with Option, or with AltGr, which may come as Ctrl and Alt.
    is_shortcut = event.meta or (if event.alt { event.key != "#" } else { event.ctrl })
    if is_shortcut or @press is not none { return }

    // If Enter repeated, it would write and erase the same note by turns.
    if event.key == "Enter" and event.repeat { return }
    var draft = Draft { tune: @tune, cursor: @cursor, black_keys: black_keys.choice }
    if not draft.press(event.key, event.shift) { return }
    event.prevent_default()
    if draft.tune.notes().any(note => not @tune.has(note)) {
      player.audition(draft.cursor.pitch, role)
    }

    @cursor = draft.cursor
    editing.write_tune(role, draft.tune, spelling_of(event.key))

    // The grid has taken the keys that would scroll it, so it follows the cursor.
    Window.scroll_into_view("cursor-{role.name}")
  }

  <svg
    class="grid"
    viewBox="0 0 {sheet.width} {sheet.height}"
    role="application"
    aria-label="{role.title} tune"
    tabindex="0"
    on.pointerdown={begin(event)}
    on.pointermove={follow(event)}
    on.pointerup={finish(event)}
    on.pointercancel={@press = none}
    on.blur={@press = none}
    on.keydown={type_key(event)}
    on.keydown.space.prevent={if not event.repeat { player.play_or_pause() }}
    on.keydown.escape={@press = none}
    // A finger that's on a note drags it, and one that's anywhere else scrolls.
    on.touchmove={
      if @press is some(press) and press.gesture.grip != :empty_cell { event.prevent_default() }
    }
  >
    <Paper lap_steps={pond.lap_steps}/>
    for note in @other_tune.notes() key note { <NoteBox class="other" note={note}/> }
    for note in @shown.notes() key note {
      <WrittenNote class="written" class.from-both={@other_tune.has(note)} note={note}/>
    }
    <CursorBox id="cursor-{role.name}" class="cursor" cursor={@cursor}/>
    // These stay put during a drag, since a touch is lost if the element that it began on goes.
    for note in @tune.notes() key note { <Handle note={note}/> }
  </svg>
}

fn grip_on(found: Note?, spot: Spot) -> Grip {
  note = found else return :empty_cell
  if spot.is_at_end_of(note) { :end(note) } else { :body(note) }
}
