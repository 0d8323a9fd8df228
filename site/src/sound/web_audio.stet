// The Speaker that a real browser has.
import browser
import ./speaker { Speaker, Tone }
import ./voice { Singing, turned_down }

data Studio { context: AudioContext, input: GainNode }

var studio: Studio? = none

// The latest note, until it's cut off. It's the player that knows how much of it is left.
var singing: Singing? = none

// How far the audio clock is ahead of the page's.
var clock_offset = 0.0

pub data WebAudio {}

pub WebAudio is Speaker {
  fn wake(self) {
    if web_audio.studio is none and window.supports("AudioContext") {
      web_audio.studio = open_studio()
    }

    resume()
  }

  fn sing(self, tone: Tone, time: F64) {
    Studio { context, input } = web_audio.studio else return
    start = audio_time(context, time)

    // The last note may still be sounding, if the tune has changed since it began.
    cut_off(start)
    web_audio.singing = voice.sing(context, tone, start, input)
  }

  fn move_end(self, time: F64) {
    context = web_audio.studio?.context else return
    if web_audio.singing is some(latest) { latest.end_at(audio_time(context, time)) }
  }

  fn pulse(self, is_strong: Bool, time: F64) {
    Studio { context, input } = web_audio.studio else return
    voice.pulse(context, is_strong, audio_time(context, time), input)
  }

  fn hush(self) {
    context = web_audio.studio?.context else return
    cut_off(context.current_time)
  }
}

fn cut_off(time: F64) {
  if @singing.take() is some(latest) { latest.cut_off(time) }
}

action resume() {
  restart if running

  context = @studio?.context else return
  if context.state != :running { await context.resume() }
}

// A few faint echoes put the singer out of doors.
fn open_studio() -> Studio {
  context = AudioContext()
  input = GainNode(context, gain: 0.8)
  input.connect(context.destination)
  for (seconds, side) in [(0.067, -0.8), (0.103, 0.8), (0.149, 0.0)] {
    delay = DelayNode(context, delay_time: seconds)
    muffle = BiquadFilterNode(context, type: :lowpass, frequency: 1800)
    place = StereoPannerNode(context, pan: side)
    turned_down(context, input, 0.11).connect(delay)
    delay.connect(muffle)
    turned_down(context, muffle, 0.45).connect(delay)
    muffle.connect(place)
    place.connect(context.destination)
  }

  Studio { context, input }
}

// The audio clock ticks coarsely, so reading it afresh for each note would make the rhythm uneven.
// The offset is only renewed when the clocks have drifted apart.
fn audio_time(context: AudioContext, time: F64) -> F64 {
  offset = context.current_time - speaker.now()
  if (offset - @clock_offset).abs() > 0.03 { @clock_offset = offset }
  max(time + @clock_offset, context.current_time)
}
