// How the page speaks of notes, changes and stages.
import ./change { Change }
import ./leaving_out { Omission }
import ./notation { Spelling, pitch_name }
import ./note { Note, steps_per_bar, steps_per_beat }
import ./tune { Tune }

pub fn beats(steps: Int) -> Text {
  whole = steps / steps_per_beat
  if steps % steps_per_beat == 0 { return whole.with_noun("beat", "beats") }
  if whole == 0 { "½ beat" } else { "{whole}½ beats" }
}

pub fn place(step: Int) -> Text {
  half = if step % steps_per_beat == 0 { "" } else { "½" }
  "bar {step / steps_per_bar + 1}, beat {step % steps_per_bar / steps_per_beat + 1}{half}"
}

// No roughness ends in just a quarter.
pub fn roughness(quarters: Int) -> Text {
  whole = (quarters / 4).with_commas()
  if quarters % 4 == 0 { whole } else if quarters < 4 { "½" } else { "{whole}½" }
}

pub fn pitches(tune: Tune, spelling: Spelling) -> Text {
  names = tune.notes().map(note => pitch_name(note.pitch, spelling))
  if names.is_empty() { "no notes" } else { names.join(" ") }
}

pub fn describe(change: Change, spelling: Spelling) -> Text {
  match change {
    :add(note) => "Add {pitch_name(note.pitch, spelling)} for {beats(note.length)}"
    :remove(note) => "Remove {pitch_name(note.pitch, spelling)}"
    :shift(from, to) =>
      "Shift {pitch_name(from.pitch, spelling)} {differences(from, to, spelling).join(", ")}"
  }
}

pub fn place_of(change: Change) -> Text { place(change.start()) }

fn differences(from: Note, to: Note, spelling: Spelling) -> List<Text> {
  var parts = List<Text>()
  if to.pitch > from.pitch { parts.push("up to {pitch_name(to.pitch, spelling)}") }
  if to.pitch < from.pitch { parts.push("down to {pitch_name(to.pitch, spelling)}") }
  if to.start > from.start { parts.push("{beats(to.start - from.start)} later") }
  if to.start < from.start { parts.push("{beats(from.start - to.start)} earlier") }
  if to.length > from.length { parts.push("{beats(to.length - from.length)} longer") }
  if to.length < from.length { parts.push("{beats(from.length - to.length)} shorter") }
  parts
}

// Returns none if leaving the change out did nothing else.
pub fn side_effects(omission: Omission) -> Text? {
  var sentences = List<Text>()
  for (verb, count) in [("erased", omission.erased), ("shortened", omission.shortened)] {
    if count > 0 {
      sentences.push("That also {verb} {count.with_noun("note", "notes")} of the frog.")
    }
  }

  if omission.is_smoothed { sentences.push("The other changes were smoothed afresh.") }
  if sentences.is_empty() { none } else { sentences.join(" ") }
}

// Returns none if a change that was moved landed where it was dropped.
pub fn shortfall(dropped_at: Int, landed_at: Int, change_count: Int) -> Text? {
  if landed_at == dropped_at { return none }
  reason = if dropped_at < landed_at {
    "That change can't come any sooner. Another has to make room for it, or two notes would overlap."
  } else {
    "That change can't come any later. It has to make room for another, or two notes would overlap."
  }

  "{reason} It's {landed_at + 1} of {change_count}."
}

pub fn creature(maturity: F64) -> Text {
  if maturity == 0.0 { return "Tadpole" }
  if maturity < 0.3 { return "Budding tadpole" }
  if maturity <= 0.5 { return "Two-legged tadpole" }
  if maturity < 1.0 { "Froglet" } else { "Frog" }
}
