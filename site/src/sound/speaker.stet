// All of the page's sound goes through this port, so that a test can listen to it.
import ../rules/keyboard { concert_a }
import ../rules/note { Pitch, pitch_count }

// The voice goes from a tadpole's bubble to a frog's croak as the maturity goes from 0 to 1. A note
// that's new in this stage gets a sparkle, to help the ear find it.
pub data Tone { pitch: Pitch, seconds: F64, maturity: F64, is_new: Bool = false }

// Times are in seconds, on the clock that `now` reads.
pub port Speaker {
  // A browser only lets sound start from a click or a key press, so call this in the handler.
  wake()
  sing(tone: Tone, time: F64)

  // Ends the latest note at this time instead, sooner or later, without striking it again.
  move_end(time: F64)

  // The soft thud that keeps the meter.
  pulse(is_strong: Bool, time: F64)
  hush()
}

pub fn now() -> F64 { F64(Clock.monotonic_micros()) / 1_000_000.0 }

pub fn frequency(pitch: Pitch) -> F64 { 440.0 * (F64(pitch - concert_a) / 12.0).exp2() }

expect List.filled_by(pitch_count, pitch => frequency(pitch).to_fixed(0)).join(" ")
  == "196 208 220 233 247 262 277 294 311 330 349 370 392 415 440 466 494 523 554 587 622 659"
