// Plays the pool's tune lap after lap, and moves on a stage between laps.
import ../rules/note { Note, Pitch, steps_per_bar, steps_per_beat }
import ../sound/speaker { Speaker, Tone, now }
import ./pond

// Sounds are sent this many seconds ahead, so that a timer that's a little late isn't heard.
const lead_seconds = 0.07

// The music has played out if it stopped by itself after the last stage. A lap that's played once
// ends the music, even while lingering.
type Mode = stopped | played_out | playing_on | playing_once

var mode = Mode.stopped
pub var is_lingering = false
pub var beats_a_minute = 180

// The step of the lap that's being played, or that play will go on from.
pub var step = 0
var step_began = 0.0

// A step keeps the tempo that it began with, for the swimmer and the speaker alike.
var step_seconds = seconds_a_step()

pub var laps_played = 0

// A note that an edit takes out of the pool is still sung to its end, but isn't shown as sounding.
// One that an edit puts under the swimmer waits for the next lap.
data Sung { note: Note, steps_left: Int, has_left_pool: Bool = false }

var sung: Sung? = none

pub live is_playing = @mode is :playing_on | :playing_once
pub live is_finished = @mode == :played_out and pond.is_at_last_stage and not @is_lingering

pub live sounding = if @is_playing and @sung is some(sung) and is_in_pool(sung) {
  sung.note
} else {
  none
}

fn is_in_pool(sung: Sung) -> Bool {
  not sung.has_left_pool and pond.tune.note_at(@step) == sung.note
}

fn seconds_a_step() -> F64 { 60.0 / F64(@beats_a_minute * steps_per_beat) }

fn play() {
  if @is_finished { jump_to(0) }
  Speaker.wake()
  @mode = :playing_on
}

fn pause() {
  Speaker.hush()
  @mode = :stopped
}

pub fn play_or_pause() {
  if @is_playing { pause() } else { play() }
}

pub fn toggle_lingering() { @is_lingering = not @is_lingering }

pub fn set_tempo(tempo: Int) { @beats_a_minute = tempo }

// The lap starts again, so that the stage is heard whole before the next change.
pub fn jump_to(stage: Int) {
  pond.go_to(stage)
  @mode = if @is_playing { :playing_on } else { :stopped }
  restart_lap()
}

fn restart_lap() {
  Speaker.hush()
  @step = 0
  perform.restart()
}

// Plays one of the two tunes for a single lap.
pub fn play_once(role: pond.Role) {
  pond.go_to(if role == :tadpole { 0 } else { pond.growth.last_stage() })
  restart_lap()
  Speaker.wake()
  @mode = :playing_once
}

// Sounds a note that's being written, unless that would clash with the music.
pub fn audition(pitch: Pitch, role: pond.Role) {
  if @is_playing { return }
  Speaker.wake()
  Speaker.hush()
  Speaker.sing(Tone { pitch, seconds: 0.25, maturity: role.maturity }, now())
}

// New tunes are heard from the top. But one can write along to a lap that's lingering, or to one
// that's played once, and which would otherwise be drawn out by each edit.
task start_new_tunes {
  restart on pond.growth.tadpole, pond.growth.frog

  go_to_top(keeps_beat: @is_lingering or @mode == :playing_once)
}

// So is a tune that a new order has changed, or its lap would be part of one and part of another.
// That's no writing along, so a lap that's played once starts again too.
task start_reordered_tune {
  restart on pond.retunings

  go_to_top(keeps_beat: @is_lingering)
}

// A paused lap has no beat to keep.
fn go_to_top(keeps_beat: Bool) {
  if not @is_playing { @step = 0 } else if not keeps_beat { restart_lap() }
}

task perform {
  run while @is_playing

  @step_began = now()
  @sung = none
  sound_step(takes_up_note: true)
  loop {
    due = @step_began + @step_seconds
    await sleep(Duration.from_ms(((due - now()) * 1000.0).to_int_clamped(low: 0)))

    // After a stall the tune carries on from here, and doesn't rush to catch up.
    @step_began = max(due, now() - lead_seconds)
    @step += 1
    if @step >= pond.lap_steps { finish_lap() }
    if not @is_playing { return }
    if @sung is some(sung) { @sung = a_step_later(sung) }
    sound_step()
  }
}

// Returns none once the note is over.
fn a_step_later(sung: Sung) -> Sung? {
  if sung.steps_left == 1 { return none }
  Sung { ..sung, steps_left: sung.steps_left - 1, has_left_pool: not is_in_pool(sung) }
}

// A note is sung from its first step, unless Play takes it up partway through.
fn sound_step(takes_up_note: Bool = false) {
  time = @step_began + lead_seconds
  take_up_tempo(time)
  if @step % (steps_per_bar / 2) == 0 { Speaker.pulse(@step % steps_per_bar == 0, time) }
  if pond.tune.note_at(@step) is some(note) and (note.start == @step or takes_up_note) {
    steps_left = note.end() - @step
    seconds = F64(steps_left) * @step_seconds
    is_new = pond.latest_change?.given() == note
    Speaker.sing(Tone { pitch: note.pitch, seconds, maturity: pond.maturity, is_new }, time)
    @sung = Sung { note, steps_left }
  }
}

fn take_up_tempo(time: F64) {
  if @step_seconds == seconds_a_step() { return }
  @step_seconds = seconds_a_step()
  if @sung is some(sung) {
    Speaker.move_end(time + F64(sung.steps_left) * @step_seconds)
  }
}

fn finish_lap() {
  @step = 0
  @laps_played += 1
  if @is_lingering and @mode == :playing_on { return }
  if pond.is_at_last_stage {
    @mode = :played_out
  } else if @mode == :playing_once {
    @mode = :stopped
  } else {
    pond.go_to(pond.stage + 1)
  }
}

var frame_time = 0.0
live part_of_step = ((@frame_time - @step_began) / @step_seconds).clamp(0.0, 1.0)

// How far around the lap the music is, in steps. It moves with every frame, for drawing.
pub live position = F64(@step) + (if @is_playing { @part_of_step } else { 0.0 })

task follow_frames {
  run while @is_playing

  loop {
    _ = await Window.next_frame()
    @frame_time = now()
  }
}
