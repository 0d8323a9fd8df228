#!/usr/bin/env node
// Listens to the built page, with its real synthesizer. To run just this:
//     stet build && SITE=site/tmp/site test/sound.mjs
import assert from "node:assert/strict"
import { readFile } from "node:fs/promises"
import { after, test } from "node:test"
import { openSite } from "./support/chromium.mjs"
import { firstSound, level, peak, sampleRate, transcribe } from "./support/ear.mjs"

const recorder = await readFile(new URL("support/recorder.js", import.meta.url), "utf8")
const site = await openSite(process.env.SITE)
after(() => site.close())

const link = (tadpole, frog) => `?${new URLSearchParams({ tadpole, frog })}`

// The steps run in the tab, and use recorder.js. Its clock skips from one timer to the next.
async function recordAndWatch(query, seconds, steps) {
  const tab = await site.visit(query, recorder)
  await tab.send("Emulation.setVirtualTimePolicy", { policy: "advance" })
  const bytes = Buffer.from(await tab.run(`record(${seconds}, ${sampleRate}, ${steps})`), "base64")
  const shown = await tab.run("shownAsSounding")
  await tab.close()

  const samples = new Float32Array(new Uint8Array(bytes).buffer)
  assert.ok(0 <= firstSound(samples) && firstSound(samples) < 0.1, "the sound starts at once")
  assert.ok(peak(samples) < 1, "the sound doesn't clip")
  return { samples, shown }
}

const record = async (...how) => (await recordAndWatch(...how)).samples

// At this tempo a bar takes two seconds.
function playSlowly() {
  slide("Tempo", 120)
  click("Play")
}

test("Play makes a sound on a fresh page, through a live AudioContext", async () => {
  const tab = await site.visit("", recorder)
  assert.ok(await tab.run(`makesSoundWithin(30, () => click("Play"))`))
  await tab.close()
})

// The page tests let a frame pass after each click, and a browser moves the focus at that frame.
test("Space plays at once after Keep, before the browser has drawn a frame", async () => {
  const tab = await site.visit("", recorder)
  await tab.run(`slide("Stage", 5)`)
  const keepAndPressSpace = async () => {
    control("Keep as the new tadpole").focus()
    click("Keep as the new tadpole")
    await wait(0)
    document.activeElement.dispatchEvent(new KeyboardEvent("keydown", { key: " ", bubbles: true }))
  }
  assert.ok(await tab.run(`makesSoundWithin(30, ${keepAndPressSpace})`))
  await tab.close()
})

test("the opening tunes go from Twinkle, Twinkle to the Ode to Joy, and then stop", async () => {
  const samples = await record("", 72, () => click("Play"))
  assert.equal(
    transcribe(samples, 180, 0, 32),
    "C4:2 C4:2 G4:2 G4:2 A4:2 A4:2 G4:4 F4:2 F4:2 E4:2 E4:2 D4:2 D4:2 C4:4",
  )
  assert.equal(
    transcribe(samples, 180, 12 * 32, 32),
    "E4:2 E4:2 F4:2 G4:2 G4:2 F4:2 E4:2 D4:2 C4:2 C4:2 D4:2 E4:2 D4:3 C4:1 C4:4",
  )
  assert.ok(peak(samples, 71) < 0.001)
})

test("the tadpole and the frog both sing every pitch in tune, and keep the rests", async () => {
  const scale = "G3:2 A3:1 B3:3 C4:1 -:2 D4:1 E4:4 F4:1 G4:2 -:1 A4:1 B4:2 C5:1 D5:1 E5:5"
  const samples = await record(link(scale, `${scale} -:3 G3:1`), 17, playSlowly)
  assert.equal(transcribe(samples, 120, 0, 32), `${scale} -:4`)
  assert.equal(transcribe(samples, 120, 32, 32), `${scale} -:3 G3:1`)
})

test("they both sing every black key in tune, between its neighbors", async () => {
  const keys = "G3 G#3 A3 A#3 B3 C4 C#4 D4 D#4 E4 F4 F#4 G4 G#4 A4 A#4 B4 C5 C#5 D5 D#5 E5".split(" ")
  const scale = keys.map(key => `${key}:1`).join(" ")
  const samples = await record(link(scale, `${scale} -:1 G#3:1`), 13, playSlowly)
  assert.equal(transcribe(samples, 120, 0, 24), `${scale} -:2`)
  assert.equal(transcribe(samples, 120, 24, 24), `${scale} -:1 G#3:1`)
})

test("only the frog's voice is reedy, and only its new note sparkles", async () => {
  const samples = await record(link("E4:2", "E4:2 -:2 E4:2"), 5, playSlowly)
  const began = firstSound(samples)
  const overtone = (multiple, from, to) => level(samples, 329.63 * multiple, began + from, began + to)
  assert.ok(overtone(2, 0.1, 0.4) < 0.001 && overtone(2, 2.1, 2.4) > 0.01)

  // The voice is still sliding up to its pitch, so it adds little at the sparkle's.
  assert.ok(overtone(4, 3, 3.015) > 3 * overtone(4, 2, 2.015))
})

test("the pulse keeps the meter through a silent tune", async () => {
  const samples = await record(link("", ""), 3, playSlowly)
  const [one, two, three, four] = [0, 0.5, 1, 1.5].map(time => peak(samples, time + 0.05, time + 0.5))
  assert.ok(one > 1.5 * three && three > 0.05 && two < 0.01 && four < 0.01)
})

test("Pause cuts off a long note", async () => {
  const samples = await record(link("E4:8", "E4:8"), 3, async () => {
    slide("Tempo", 120)
    click("Play")
    await wait(0.55)
    click("Pause")
  })
  assert.equal(transcribe(samples, 120, 0, 8), "E4:2 -:6")
})

test("Play takes up a long note where it was paused", async () => {
  const samples = await record(link("C4:8", "E4:8"), 6, async () => {
    slide("Tempo", 120)
    click("Play")
    await wait(0.55)
    click("Pause")
    await wait(0.95)
    click("Play")
  })
  assert.equal(transcribe(samples, 120, 0, 20), "C4:2 -:4 C4:6 E4:8")
})

test("a note that began at a slower tempo doesn't sound over the next", async () => {
  const samples = await record(link("A4:8 C4:24", "A4:8 C4:24"), 4, async () => {
    slide("Tempo", 60)
    click("Play")
    await wait(0.25)
    slide("Tempo", 300)
  })

  // The A was first sent to last four seconds, but the C now comes after 1.2.
  assert.ok(level(samples, 440, 0.5, 1) > 0.05 && level(samples, 261.63, 2.5, 3) > 0.05)
  assert.ok(level(samples, 440, 2.5, 3) < 0.001)
})

test("a long note ends with its lap when the tempo is raised", async () => {
  const samples = await record(link("C4:8", "C4:16"), 4, async () => {
    slide("Tempo", 60)
    click("Hear the frog tune")
    await wait(0.05)
    slide("Tempo", 300)
    await wait(2.05)
    if (!control("Grow again")) throw new Error("The lap isn't over.")
  })

  // The first half beat takes half a second, and the other fifteen a tenth each.
  assert.ok(level(samples, 261.63, 1.9, 2) > 0.05 && peak(samples, 2.5) < 0.005)
})

test("a long note lasts until the next when the tempo is lowered, and is struck once", async () => {
  const samples = await record(link("C4:8", "D4:8"), 9, async () => {
    click("Play")
    await wait(0.05)
    slide("Tempo", 60)
  })

  // The first half beat takes a sixth of a second, and the other seven three sixths each.
  assert.equal(transcribe(samples, 180, 0, 48), "C4:22 D4:24 -:2")
})

// The slider moves at random, from several times in a half beat to once in several notes.
async function playAtRandomTempos(seed) {
  const below = limit => (seed = (seed * 48271) % 2147483647) % limit
  click("Hear the frog tune")
  do {
    await wait([0.02, 0.1, 0.3, 0.9][below(4)])
    slide("Tempo", [60, 60, 100, 180, 300, 300][below(6)])
  } while (control("Pause"))
}

for (const seed of [1, 2, 3, 4, 5, 6]) {
  test(`however the tempo moves, a note is heard just while the pool shows it (${seed})`, async () => {
    const tune = "C4:6 -:2 E4:1 -:2 G4:9 -:2 B4:2 -:2 D5:6"
    const hertz = { C: 261.63, E: 329.63, G: 392, B: 493.88, D: 587.33 }
    const steps = `() => (${playAtRandomTempos})(${seed})`
    const { samples, shown } = await recordAndWatch(link("", tune), 18, steps)
    assert.equal(shown.map(note => note.letter).join(""), "CEGBD")

    const delay = firstSound(samples) - shown[0].from
    for (const { letter, from, to } of shown) {
      const levelAt = time => level(samples, hertz[letter], time + delay, time + delay + 0.04)
      for (let time = from + 0.02; time < to - 0.07; time += 0.02) {
        assert.ok(levelAt(time) > 0.05, `${letter} falls silent ${to - time} s early`)
        if (time > from + 0.1) assert.ok(levelAt(time) < 1.3 * levelAt(time - 0.04), `${letter} swells`)
      }

      assert.ok(levelAt(to + 0.02) < 0.05, `${letter} goes on past its end`)
    }
  })
}

test("after a stall the tune carries on, with no note lost or rushed", async () => {
  const tune = "C4:2 D4:1 E4:1 F4:2 G4:2"
  const samples = await record(link(tune, tune), 4, async () => {
    slide("Tempo", 120)
    click("Play")
    await wait(0.4)

    // The page makes up 0.07 seconds of this, by which it sends its notes early.
    stall(1.07)
  })
  assert.equal(transcribe(samples, 120, 0, 12), "C4:2 -:4 D4:1 E4:1 F4:2 G4:2")
})
