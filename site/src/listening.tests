// Page tests of what's heard.
import random
import test_tabs { BrowserTab, css, open_tab, wait }
import ./rules/growth { Growth }
import ./rules/notation
import ./rules/songbook { Song }
import ./sound/speaker { Speaker }
import ./helpers {
  SilentSpeaker, caption, heard, open_pond, open_small_pond, outlook, play_slowly, pool_notes,
  tones,
}

with test_tabs, Speaker = SilentSpeaker {}

test "each lap makes one more change, and the music stops after the frog's" {
  tab = open_small_pond()
  play_slowly(tab)
  wait(1900ms)
  expect heard() == "C4 D4 E5" and caption(tab) == "Tadpole stage 0 of 3"
  wait(200ms)
  expect caption(tab) == "Two-legged tadpole stage 1 of 3"
  wait(10s)
  expect heard() == "C4 D4 E5 " + "C4 D4 " + "C4 E4 " + "C4 E4 G3"
  expect caption(tab) == "Frog stage 3 of 3"
  tab.click("Grow again")
  expect caption(tab) == "Tadpole stage 0 of 3" and tab.is_visible("Pause")
}

test "notes are sung on time, for their length, in a voice that grows" {
  play_slowly(open_small_pond())
  wait(10s)
  times = Speaker.sing.calls.map(call => call.args.time)
  expect times.map(time => (time - times[0]).round_to(3))
    == [0.0, 0.5, 1.0, 2.0, 2.5, 4.0, 4.5, 6.0, 6.5, 7.5]
  expect tones().map(tone => tone.seconds) == [0.5, 0.5, 1.0, 0.5, 0.5, 0.5, 0.25, 0.5, 0.25, 0.5]
  expect tones().map(tone => (tone.maturity * 3.0).to_fixed(0)).join("") == "0001122333"
  expect tones().map(tone => if tone.is_new { "*" } else { "." }).join("") == "......*..*"
}

// Each note that's been sung, with its start and length in seconds, as in "C4 at 2 for 0.5".
fn performance() -> List<Text> {
  began = Speaker.pulse.calls[0].args.time
  Speaker.sing.calls.map(
    call => sung(call.args.tone.pitch, call.args.time - began, call.args.tone.seconds)
  )
}

fn sung(pitch: Int, start: F64, length: F64) -> Text {
  "{notation.pitch_name(pitch, :sharps)} at {start.round_to(3)} for {length.round_to(3)}"
}

test "every note of every stage of the opening tunes is sung, on time and for its length" {
  set_time_limit(120s)
  tab = open_tab("/")
  play_slowly(tab)
  tab.set_frame_rate(1)
  wait(8s * 13 + 2s)

  stages = Growth(Song.twinkle.tune(), Song.ode_to_joy.tune()).smoothed().stages
  var expected = List<Text>()
  for lap, stage in stages {
    for note in stage.notes() {
      expected.push(sung(note.pitch, F64(32 * lap + note.start) / 4.0, F64(note.length) / 4.0))
    }
  }

  expect performance() == expected and tab.is_visible("Grow again")
  expect heard().starts_with("C4 C4 G4 G4 A4 A4 G4 F4 F4 E4 E4 D4 D4 C4 ")
  expect heard().ends_with(" E4 E4 F4 G4 G4 F4 E4 D4 C4 C4 D4 E4 D4 C4 C4")
}

test "a lap of any number of bars is heard to its last step, and the next follows at once" {
  bars = each(1..=4)
  play_slowly(open_pond("C4:1 -:{8 * bars - 2} E5:1", "C4:1"))
  wait(20s)
  lap = 2.0 * F64(bars)
  expect performance()
    == ["C4 at 0 for 0.25", "E5 at {lap - 0.25} for 0.25", "C4 at {lap} for 0.25"]
  expect Speaker.pulse.calls.size == 2 * 2 * bars
}

test "all four bars are heard while lingering, and when a tune is played once" {
  tab = open_pond("C4:1 -:30 E5:1", "D4:1")
  tab.set_frame_rate(4)
  tab.type("Tempo", "120")
  (buttons, expected) =
    each((["Linger", "Play"][..], "C4 E5 C4 E5"), (["Hear the tadpole tune"][..], "C4 E5"))
  for button in buttons { tab.click(button) }

  wait(15900ms)
  expect heard() == expected
}

test "the slowest and fastest tempos are kept, with a pulse on beats one and three" {
  tab = open_pond("C4:2 -:4 D4:1", "C4:2")
  (tempo, beat) = each(("60", 1.0), ("300", 0.2))
  tab.set_frame_rate(4)
  tab.type("Tempo", tempo)
  tab.click("Play")
  wait(10s)
  expect performance()
    == [sung(5, 0.0, beat), sung(7, 3.0 * beat, beat / 2.0), sung(5, 4.0 * beat, beat)]
  pulses = Speaker.pulse.calls.map(call => call.args)
  expect pulses.map(pulse => (((pulse.time - pulses[0].time) / beat).round_to(3), pulse.is_strong))
    == [(0.0, true), (2.0, false), (4.0, true), (6.0, false)]
}

fn swimmer_degrees(tab: BrowserTab) -> F64 {
  turn = tab.attribute(css(".swimmer"), "transform") else ""
  turn.replace("rotate(", "").replace(")", "").to_float() else panic("there's no swimmer")
}

// The note takes half a second, and 45 degrees of the pool.
test "the swimmer doesn't reach a note's end before the note does, when the tempo is raised" {
  tab = open_pond("C4:1", "C4:1")
  tab.type("Tempo", "60")
  tab.click("Play")
  tab.type("Tempo", "300")
  wait(250ms)
  expect shown_as_sounding(tab) == "C" and 20.0 < swimmer_degrees(tab) < 25.0
  expect performance() == ["C4 at 0 for 0.5"] and Speaker.move_end.calls.is_empty()
}

// Two steps take a quarter of a second each, and the other six a tenth.
test "a note that's erased while it's sung still follows the tempo" {
  tab = open_pond("C4:8", "D4:8")
  tab.click("Linger")
  play_slowly(tab)
  tab.click("Clear the tadpole tune")
  wait(300ms)
  tab.type("Tempo", "300")
  wait(2s)
  began = Speaker.sing.calls[0].args.time
  expect Speaker.move_end.calls.map(call => (call.args.time - began).round_to(3)) == [1.1]
  expect heard() == "C4"
}

test "each way to start the music wakes the speaker of a fresh page" {
  tab = open_small_pond()
  expect Speaker.wake.calls.is_empty()
  match each("button", "once", "p", "space", "grid") {
    "button" => tab.click("Play")
    "once" => tab.click("Hear the tadpole tune")
    "grid" => tab.press_in(css(".from-frog .grid"), "space")
    key => tab.press(key)
  }

  expect Speaker.wake.calls.size == 1 and heard() == "C4"
}

test "lingering repeats a stage until it's turned off" {
  tab = open_small_pond()
  tab.click("Next stage")
  tab.click("Linger")
  play_slowly(tab)
  wait(5s)
  expect outlook(tab).starts_with("Lingering before: Shift D4")
  tab.click("Linger")
  wait(2s)
  expect heard() == "C4 D4 " + "C4 D4 " + "C4 D4 " + "C4 E4"
}

test "the frog can linger too" {
  tab = open_small_pond()
  tab.type("Stage", "3")
  tab.click("Linger")
  play_slowly(tab)
  wait(3900ms)
  expect heard() == "C4 E4 G3 C4 E4 G3"
}

test "a pause is silent, and play goes on from the same place" {
  tab = open_small_pond()
  play_slowly(tab)
  wait(800ms)
  tab.click("Pause")
  wait(5s)
  expect heard() == "C4 D4" and Speaker.hush.calls.size == 1
  tab.click("Play")
  wait(300ms)
  expect heard() == "C4 D4 " + "D4 E5"
}

test "Play sings the rest of a long note that was paused" {
  tab = open_pond("C4:8", "E4:8")
  tab.set_frame_rate(4)
  tab.type("Tempo", "60")
  tab.click("Play")
  wait(1200ms)
  tab.click("Pause")
  tab.click("Play")
  expect heard() == "C4 C4"
  wait(8s)
  expect performance() == ["C4 at 0 for 4", "C4 at 1.2 for 3", "E4 at 4.2 for 4"]
}

test "the rest of a paused note is sung at a tempo that's set during the pause" {
  tab = open_pond("C4:8", "E4:8")
  tab.set_frame_rate(4)
  tab.type("Tempo", "60")
  tab.click("Play")
  wait(1200ms)
  tab.click("Pause")
  play_slowly(tab)
  wait(5s)
  expect performance() == ["C4 at 0 for 4", "C4 at 1.2 for 1.5", "E4 at 2.7 for 2"]
  expect Speaker.move_end.calls.is_empty()
}

// A step takes a quarter of a second, and each is paused in its middle.
test "after a pause at any step, Play sings just what's left of that step's note" {
  tab = open_pond("C4:1 D4:3 -:2 E4:2", "C4:1")
  tab.click("Linger")
  play_slowly(tab)
  rests = ["C4 0.25", "D4 0.75", "D4 0.5", "D4 0.25", "", "", "E4 0.5", "E4 0.25", "C4 0.25"]
  wait(125ms)
  for rest in rests {
    tab.click("Pause")
    sung_before = tones().size
    tab.click("Play")
    expect tones()[sung_before..]
        .map(tone => "{notation.pitch_name(tone.pitch, :sharps)} {tone.seconds}")
        .join(", ")
      == rest
    expect shown_as_sounding(tab) == rest.first_bytes(1)
    wait(375ms)
  }
}

fn shown_as_sounding(tab: BrowserTab) -> Text { tab.texts(css(".pool .sounding")).join("") }

// The letter of the note that the speaker has last been sent, unless that's over.
fn being_sung() -> Text {
  call = Speaker.sing.calls.last() else return ""
  is_over = call.args.time + call.args.tone.seconds <= speaker.now()
  if is_over { "" } else { notation.pitch_letter(call.args.tone.pitch, :sharps) }
}

test "whatever is pressed during play, a note that the pool shows as sounding is being sung" {
  set_time_limit(120s)
  var dice = random.new(each(1, 2)), times_shown = 0
  tab = open_pond("C4:3 D4:4 -:1 E4:8", "F4:4 G4:3 -:1 A4:8")
  tab.click("Linger")
  play_slowly(tab)
  buttons = ["Pause", "Pause", "Linger", "Swap", "Shuffle", "Start to end", "Undo", "Next stage"]
  for _ in 0..40 {
    button = buttons[dice.below(buttons.size)]
    if tab.is_visible(button) and tab.is_enabled(button) { tab.click(button) }
    if not tab.is_visible("Pause") { tab.click(css(".play")) }
    for _ in 0..2 {
      shown = shown_as_sounding(tab)
      if shown != "" { times_shown += 1 }
      expect shown == "" or shown == being_sung()
      wait(310ms)
    }
  }

  expect times_shown > 40
}

test "a note that comes under a lingering lap's swimmer isn't shown as sounding until it's sung" {
  tab = open_pond("C4:8", "E4:8")
  tab.click("Linger")
  play_slowly(tab)
  wait(600ms)
  tab.click("Swap")
  wait(500ms)
  expect heard() == "C4" and shown_as_sounding(tab) == ""
  wait(1s)
  expect heard() == "C4 E4" and shown_as_sounding(tab) == "E"
}

test "a jump to another stage plays it from the top" {
  tab = open_small_pond()
  play_slowly(tab)
  wait(1800ms)
  tab.type("Stage", "2")
  wait(1900ms)
  expect heard() == "C4 D4 E5 " + "C4 E4" and caption(tab) == "Froglet stage 2 of 3"
}

test "the swimmer is beside the note that's sounding" {
  tab = open_small_pond()
  play_slowly(tab)
  wait(600ms)
  expect tab.texts(css(".pool .sounding")) == ["D"]
  tab.click("Pause")
  expect tab.attribute(css(".swimmer"), "transform") == "rotate(90.0)"
  expect tab.count(css(".pool .sounding")) == 0
}

test "the swimmer keeps up with the music in the last bar" {
  tab = open_pond("C4:24 E4:8", "C4:1")
  play_slowly(tab)
  wait(6100ms)
  expect tab.texts(css(".pool .sounding")) == ["E"]
  tab.click("Pause")
  expect tab.attribute(css(".swimmer"), "transform") == "rotate(270.0)"
}

test "either tune can be heard once, even while lingering" {
  tab = open_small_pond()
  tab.set_frame_rate(4)
  if each(false, true) { tab.click("Linger") }
  tab.click("Hear the frog tune")
  wait(3s)
  tab.click("Hear the tadpole tune")
  wait(3s)
  expect heard() == "C4 E4 G3 " + "C4 D4 E5" and tab.is_visible("Play")
}

// Its stages are "C4 D4", "E4 D4" and "E4 F4", and a lap takes 1⅓ seconds.
fn open_short_pair() -> BrowserTab {
  tab = open_tab("/?tadpole=C4:4+D4:4&frog=E4:4+F4:4")
  tab.set_frame_rate(4)
  tab
}

fn play_button(tab: BrowserTab) -> Text { tab.texts(css(".play")).join("") }

test "Linger doesn't hold a tune that's being heard once" {
  tab = open_short_pair()
  tab.click("Hear the tadpole tune")
  tab.click("Linger")
  wait(5s)
  expect heard() == "C4 D4" and caption(tab) == "Tadpole stage 0 of 2"
  expect play_button(tab) == "Play"
}

test "a tune that's being heard once plays on to the frog after a jump, or a pause" {
  (buttons, laps) = each<(List<Text>, Text)>(
    (["Next stage"], "E4 D4 " + "E4 F4"),
    (["Pause", "Play"], "C4 D4 " + "E4 D4 " + "E4 F4"),
  )
  tab = open_short_pair()
  tab.click("Hear the tadpole tune")
  wait(200ms)
  for button in buttons { tab.click(button) }

  wait(5s)
  expect heard() == "C4 {laps}" and play_button(tab) == "Grow again"
}

test "the button says Grow again after the last lap, unless it lingers or the stage is moved" {
  tab = open_short_pair()
  tab.click("Play")
  wait(5s)
  expect play_button(tab) == "Grow again"
  for expected in ["Play", "Grow again"] {
    tab.click("Linger")
    expect play_button(tab) == expected
  }

  tab.click("Swap")
  expect caption(tab) == "Frog stage 2 of 2" and pool_notes(tab) == "C4 D4"
  expect play_button(tab) == "Grow again"
  for button in ["Previous stage", "Next stage"] { tab.click(button) }

  expect play_button(tab) == "Play"
}

test "new tunes start from the top, whether or not the music is paused" {
  tab = open_small_pond()
  play_slowly(tab)
  wait(3300ms)
  for button in each(["Pause", "Swap", "Play"][..], ["Swap"][..]) { tab.click(button) }

  wait(1900ms)
  expect heard() == "C4 D4 E5 " + "C4 D4 " + "C4 E4 G3"
}

test "a lingering lap keeps its beat while a tune is changed" {
  tab = open_small_pond()
  tab.click("Linger")
  play_slowly(tab)
  wait(800ms)
  tab.click("Swap")
  wait(1s)
  expect heard() == "C4 D4 G3"
}

test "a lap that shrinks to behind the swimmer starts again" {
  tab = open_pond("C4:2", "-:30 D4:2")
  tab.click("Linger")
  play_slowly(tab)
  wait(3s)
  tab.click("Clear the frog tune")
  wait(1s)
  expect heard() == "C4 C4"
}
