import ../rules/keyboard { height, top_height }
import ../rules/note { Note, step_count }
import ../rules/tune { Tune }

// A tiny picture of a tune, which may pick out a note that's come and one that's gone.
pub view Thumbnail(tune: Tune, come: Note? = none, gone: Note? = none) {
  <svg
    class="thumbnail"
    viewBox="-1 -2 {step_count + 2} {top_height / 2 + 4}"
    preserveAspectRatio="none"
    aria-hidden="true"
  >
    if gone is some(note) { <path class="gone" d={dash(note)}/> }
    <path class="all" d={tune.notes().map(dash).join(" ")}/>
    if come is some(note) { <path class="come" d={dash(note)}/> }
  </svg>
}

fn dash(note: Note) -> Text {
  "M {note.start} {F64(top_height - height(note.pitch)) / 2.0} h {F64(note.length) - 0.25}"
}
