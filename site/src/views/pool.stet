// The pool, with the current stage's notes laid around it.
import ../rules/change { Change }
import ../rules/keyboard { is_black }
import ../rules/notation { pitch_letter }
import ../rules/note { Note, steps_per_bar, steps_per_beat }
import ../rules/words
import ../state/black_keys
import ../state/player
import ../state/pond
import ./creature { Creature }
import ./ring { Ring, point_at }
import ./scenery { Water }

live layout = Ring(pond.growth)

pub view Pool() {
  <svg
    class="pool"
    class.playing={player.is_playing}
    viewBox="-300 -300 600 600"
    role="img"
    aria-label="The pool, with {words.pitches(pond.tune, black_keys.spelling)}"
  >
    <Water/>
    <BeatLines/>
    <Swimmer/>
    if pond.next_change is some(change) { <ComingChange change={change} key={change}/> }
    for note in pond.tune.notes() key note { <FloatingNote note={note}/> }
    <g class="portrait" class.singing={player.sounding?.start == player.step}>
      <circle class="splash" r="60" key={pond.stage}/>
      <Creature maturity={pond.maturity}/>
    </g>
  </svg>
}

view BeatLines() {
  for step in 0..pond.lap_steps by steps_per_beat {
    angle = @layout.angle(F64(step))
    <path
      class="beat-line"
      class.bar-line={step % steps_per_bar == 0}
      d="M {point_at(angle, ring.inner_radius - 14.0).pair()} L {point_at(angle, ring.outer_radius + 14.0).pair()}"
    />
  }
}

const lane_radius = 260

// The swimmer is the playhead. Each note sounds as it passes.
view Swimmer() {
  <g class="swimmer" transform="rotate({@layout.angle(player.position).to_degrees().to_fixed(1)})">
    <path class="playhead" d="M 0 {14.0 - ring.inner_radius} V {-lane_radius}"/>
    <g transform="translate(0 {-lane_radius}) rotate(90) scale(0.42)">
      <Creature maturity={pond.maturity}/>
    </g>
  </g>
}

view FloatingNote(note: Note) {
  live middle = @layout.middle_of(note)

  <g
    class="note from-{pond.growth.origin_of(note).name}"
    class.newest={pond.latest_change?.given() == note}
    class.sounding={player.sounding == note}
  >
    if player.is_playing and player.step >= note.start {
      <circle class="ripple" cx={@middle.x} cy={@middle.y} r="46"/>
    }
    <path d={@layout.outline(note)}/>
    <text class.black={is_black(note.pitch)} x={@middle.x} y={@middle.y}>
      {pitch_letter(note.pitch, black_keys.spelling)}
    </text>
  </g>
}

// Marks the note that the next lap will take away, and the place where it will put one.
view ComingChange(change: Change) {
  <g class="coming">
    if change is :shift(from, to) {
      <path class="trail" d="M {@layout.middle_of(from).pair()} L {@layout.middle_of(to).pair()}"/>
    }
    if change.taken() is some(note) { <path class="leaving" d={@layout.outline(note)}/> }
    if change.given() is some(note) { <path class="arriving" d={@layout.outline(note)}/> }
  </g>
}
