// The sounds themselves, each built from oscillators that stop when it's over.
import browser
import ./speaker { Tone, frequency }

const release_seconds = 0.25

// The nodes of a note that has been begun. Its end can still be moved, and its gate can cut it off.
pub type Singing { gate: GainNode, release: GainNode, oscillators: List<OscillatorNode> }

pub fn sing(context: BaseAudioContext, tone: Tone, start: F64, output: AudioNode) -> Singing {
  hertz = frequency(tone.pitch)
  gate = GainNode(context)
  gate.connect(output)

  envelope = GainNode(context, gain: 0)
  envelope.gain.set_target_at_time(0.42, start, 0.004)
  envelope.gain.set_target_at_time(0.14 + 0.1 * tone.maturity, start + 0.03, 0.16)
  release = turned_down(context, envelope, 1.0)
  release.connect(gate)

  bubble = gliding(OscillatorNode(context, type: :triangle), hertz, start)
  turned_down(context, bubble, 1.0 - 0.45 * tone.maturity).connect(envelope)

  reed = gliding(OscillatorNode(context, type: :sawtooth), hertz, start)
  flutter = OscillatorNode(context, frequency: 27)
  croak = croaked(context, reed, flutter, hertz, start)
  turned_down(context, croak, 0.42 * tone.maturity).connect(envelope)

  if tone.is_new { _ = ping(context, hertz * 4.0, 0.09, start, gate) }

  singing = Singing { gate, release, oscillators: [bubble, reed, flutter] }
  for oscillator in singing.oscillators { oscillator.start(start) }

  singing.end_at(start + tone.seconds)
  singing
}

// The note lets go a little early, so that two of the same pitch are heard as two.
pub fn Singing.end_at(self, end: F64) {
  @release.gain.cancel_scheduled_values(0)
  @release.gain.set_target_at_time(0, end - 0.05, 0.018)
  for oscillator in @oscillators { oscillator.stop(end + release_seconds) }
}

pub fn Singing.cut_off(self, time: F64) { @gate.gain.set_target_at_time(0, time, 0.015) }

// Each note slides up to its pitch, as a bubble does when it surfaces.
fn gliding(oscillator: OscillatorNode, hertz: F64, start: F64) -> OscillatorNode {
  oscillator.frequency.set_value_at_time(hertz * 0.8, start)
  oscillator.frequency.exponential_ramp_to_value_at_time(hertz, start + 0.025)
  oscillator
}

// A filter opens and closes like a mouth, and a fast flutter gives it a throat.
fn croaked(
  context: BaseAudioContext,
  source: AudioNode,
  flutter: AudioNode,
  hertz: F64,
  start: F64,
) -> AudioNode {
  mouth = BiquadFilterNode(context, type: :lowpass, q: 6)
  mouth.frequency.set_value_at_time(hertz * 1.5, start)
  mouth.frequency.exponential_ramp_to_value_at_time(hertz * 6.0, start + 0.06)
  mouth.frequency.set_target_at_time(hertz * 2.5, start + 0.06, 0.12)
  source.connect(mouth)

  throat = turned_down(context, mouth, 0.75)
  turned_down(context, flutter, 0.25).connect(throat.gain)
  throat
}

pub fn pulse(context: BaseAudioContext, is_strong: Bool, start: F64, output: AudioNode) {
  thud = ping(context, 150.0, if is_strong { 0.2 } else { 0.1 }, start, output)
  thud.frequency.set_target_at_time(55, start, 0.03)
}

// A sine that's struck and dies away.
fn ping(
  context: BaseAudioContext,
  hertz: F64,
  level: F64,
  start: F64,
  output: AudioNode,
) -> OscillatorNode {
  sine = OscillatorNode(context, frequency: hertz)
  envelope = turned_down(context, sine, level)
  envelope.gain.set_target_at_time(0, start, 0.09)
  envelope.connect(output)
  sine.start(start)
  sine.stop(start + 0.8)
  sine
}

pub fn turned_down(context: BaseAudioContext, source: AudioNode, level: F64) -> GainNode {
  volume = GainNode(context, gain: level)
  source.connect(volume)
  volume
}
