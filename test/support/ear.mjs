// Works out what's in a recording from its samples alone. All times are in seconds.

export const sampleRate = 22050

function between(samples, from, to) {
  return samples.subarray(Math.round(from * sampleRate), Math.round(to * sampleRate))
}

export function peak(samples, from = 0, to = Infinity) {
  return between(samples, from, to).reduce((most, sample) => Math.max(most, Math.abs(sample)), 0)
}

export function firstSound(samples) {
  return samples.findIndex(sample => Math.abs(sample) > 0.001) / sampleRate
}

// The amplitude of one frequency: a single term of a Fourier transform, with a Hann window.
export function level(samples, hertz, from, to) {
  const part = between(samples, from, to)
  let real = 0, imaginary = 0
  for (let at = 0; at < part.length; at++) {
    const sample = part[at] * Math.sin((Math.PI * at) / part.length) ** 2
    const angle = (2 * Math.PI * hertz * at) / sampleRate
    real += sample * Math.cos(angle)
    imaginary += sample * Math.sin(angle)
  }

  return (4 * Math.hypot(real, imaginary)) / part.length
}

// Keys are numbered as in MIDI, where 60 is middle C.
const frequencyOf = key => 440 * 2 ** ((key - 69) / 12)
const letters = "C C# D D# E F F# G G# A A# B".split(" ")

// The loudest of the keys from D3 to C7. Its name says so if it's out of tune by an eighth of a
// semitone or more.
function loudestKey(samples, from, to) {
  const loudest = keys => keys
    .map(key => ({ key, level: level(samples, frequencyOf(key), from, to) }))
    .reduce((best, next) => (next.level > best.level ? next : best))
  const found = loudest(Array.from({ length: 47 }, (_, at) => 50 + at))
  const off = loudest([found.key - 0.25, found.key, found.key + 0.25]).key - found.key
  const remark = off < 0 ? "(flat)" : off > 0 ? "(sharp)" : ""
  return { ...found, name: `${letters[found.key % 12]}${Math.floor(found.key / 12) - 1}${remark}` }
}

// A held note is louder than this, and its echoes are quieter.
const quietestNote = 0.05

// Writes down some steps of a recording in the page's notation, as in "C4:2 -:1 G4:1". The steps
// are counted from its first sound.
export function transcribe(samples, tempo, firstStep, stepCount) {
  const began = firstSound(samples), stepSeconds = 30 / tempo, words = []
  for (let step = firstStep; step < firstStep + stepCount; step++) {
    const time = began + step * stepSeconds
    const heard = loudestKey(samples, time + 0.04, time + stepSeconds - 0.03)
    const name = heard.level < quietestNote ? "-" : heard.name

    // A sudden swell tells a repeated note from one that's held.
    const hertz = frequencyOf(heard.key)
    const swell = level(samples, hertz, time + 0.02, time + 0.06) / level(samples, hertz, time - 0.03, time)
    if (words.at(-1)?.name !== name || (name !== "-" && swell > 2)) words.push({ name, length: 0 })
    words.at(-1).length += 1
  }

  return words.map(({ name, length }) => `${name}:${length}`).join(" ")
}
