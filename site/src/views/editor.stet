// The cards in which the two tunes are written.
import ../state/pond { Role }
import ./creature { Creature }
import ./grid { Grid }

pub view Editors() {
  <div class="editors">
    for role in Role.all { <Editor role={role}/> }
    <p class="hint">
      "Click or drag to draw a note. Drag one to move it, pull its end to stretch it, or click it to erase it. "
      <b>"Cream notes"</b>
      " are in both tunes, and never move."
    </p>
  </div>
}

view Editor(role: Role) {
  <section class="editor panel from-{role.name}">
    <header>
      <svg class="mascot" viewBox="-72 -72 144 144" aria-hidden="true">
        <Creature maturity={role.maturity}/>
      </svg>
      <h2>"{role.title} tune"</h2>
    </header>
    <div class="scroller"><Grid role={role}/></div>
  </section>
}
