// This runs in the tab, ahead of the page. It gives the page an AudioContext that records.

function wait(seconds) { return new Promise(go => setTimeout(go, seconds * 1000)) }

// Time passes with no timer run, as it does when the page is frozen.
let stalledMs = 0
const unstalledNow = performance.now.bind(performance)
performance.now = () => unstalledNow() + stalledMs
function stall(seconds) { stalledMs += seconds * 1000 }

function control(label) {
  return [...document.querySelectorAll("button, input")]
    .find(element => (element.ariaLabel ?? element.textContent.trim()) === label)
}

function click(label) { control(label).click() }

function slide(label, value) {
  control(label).value = value
  control(label).dispatchEvent(new Event("input", { bubbles: true }))
}

// Each note that the pool has shown as sounding, with its letter, and from when to when in seconds.
const shownAsSounding = []

function watchPool() {
  const pool = document.querySelector(".pool")
  let showing = null
  new MutationObserver(() => {
    const note = pool.querySelector(".sounding"), now = performance.now() / 1000
    if (note === showing) return
    if (showing) shownAsSounding.at(-1).to = now
    if (note) shownAsSounding.push({ letter: note.textContent, from: now })
    showing = note
  }).observe(pool, { subtree: true, childList: true, attributeFilter: ["class"] })
}

// Takes the steps, and returns the first seconds of what the page played, as 32-bit samples in
// base64. The browser's own Web Audio renders them afterward, so a busy machine can't change them.
async function record(seconds, sampleRate, steps) {
  let context, resumedAt

  // As in the strictest browsers, the context stands still until it's resumed.
  window.AudioContext = class extends OfflineAudioContext {
    constructor() { context = super(1, seconds * sampleRate, sampleRate) }
    get state() { return resumedAt === undefined ? "suspended" : "running" }
    get currentTime() { return resumedAt === undefined ? 0 : (performance.now() - resumedAt) / 1000 }
    async resume() { resumedAt ??= performance.now() }
  }

  watchPool()
  await Promise.all([steps(), wait(seconds)])
  if (resumedAt === undefined) throw new Error("The page never started its sound.")
  const bytes = new Uint8Array((await context.startRendering()).getChannelData(0).buffer)
  return btoa(Array.from(bytes, byte => String.fromCharCode(byte)).join(""))
}

// Takes the steps with a live AudioContext, and says whether any sound reaches its output in time.
async function makesSoundWithin(seconds, steps) {
  let meter
  window.AudioContext = class extends AudioContext {
    constructor() {
      super()
      meter = new AnalyserNode(this, { fftSize: 32768 })
      meter.connect(super.destination)
    }

    get destination() { return meter }
  }

  await steps()
  const samples = new Float32Array(32768)
  for (let waited = 0; waited < seconds; waited += 0.1) {
    await wait(0.1)
    meter?.getFloatTimeDomainData(samples)
    if (samples.some(sample => sample > 0.05)) return true
  }

  return false
}
