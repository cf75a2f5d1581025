// Plays the built page in Chromium, and reads back what it put out.
import assert from "node:assert/strict"
import { readFile } from "node:fs/promises"
import { after } from "node:test"
import { openSite } from "./chromium.mjs"

const studio = await readFile(new URL("studio.js", import.meta.url), "utf8")
const site = await openSite(process.env.SITE, studio)
after(() => site.close())

// A tick is louder than this, and what's left of a drip by the next beat is quieter.
export const audible = 0.025

class Wave {
  constructor(samples, sampleRate) {
    Object.assign(this, { samples, sampleRate })
  }

  part(fromMs, toMs = Infinity) {
    const index = ms => Math.round((ms * this.sampleRate) / 1000)
    return new Wave(this.samples.subarray(index(fromMs), index(toMs)), this.sampleRate)
  }

  peak() {
    return this.samples.reduce((most, sample) => Math.max(most, Math.abs(sample)), 0)
  }

  onsetMs() {
    const index = this.samples.findIndex(sample => Math.abs(sample) > audible)
    assert.ok(index >= 0, "There's nothing to hear.")
    return (index * 1000) / this.sampleRate
  }

  // This is undefined if the two sound the same.
  firstDifferenceMs(other) {
    const index = this.samples.findIndex((sample, i) => !(Math.abs(sample - other.samples[i]) < audible))
    return index < 0 ? undefined : Math.round((index * 1000) / this.sampleRate)
  }

  // The time from each sound to the next, for those that die away within `ringMs`.
  gapsMs(ringMs) {
    const onsets = [this.onsetMs()]
    for (let from; this.part((from = onsets.at(-1) + ringMs)).peak() > audible; ) {
      onsets.push(from + this.part(from).onsetMs())
    }

    return onsets.slice(1).map((onset, i) => Math.round(onset - onsets[i]))
  }

  // The first tenth of a second of each beat, counting from the first sound.
  beats(count, lengthMs) {
    const first = this.onsetMs()
    const starts = Array.from({ length: count }, (_, beat) => first + beat * lengthMs)
    return starts.map(start => this.part(start, start + 100))
  }

  // Whether one frequency is plainly there, by one term of a Fourier transform.
  hasTone(hertz) {
    const turn = (2 * Math.PI * hertz) / this.sampleRate
    const sum = wave => this.samples.reduce((total, sample, i) => total + sample * wave(turn * i), 0)
    return (2 * Math.hypot(sum(Math.cos), sum(Math.sin))) / this.samples.length > 0.05
  }
}

// Each step is the selector of something to click, a number of milliseconds to wait, or another
// of the studio's calls, as in `{ stall: 400 }`.
export async function visit(address, steps) {
  const page = await site.visit(address)
  for (const step of steps) {
    const call = { number: { wait: step }, string: { click: step }, object: step }[typeof step]
    const [[name, argument]] = Object.entries(call)
    await page.run(`studio.${name}(${JSON.stringify(argument)})`)
  }

  return page
}

export async function record(address, steps) {
  const { run } = await visit(address, steps)
  const { base64, sampleRate } = await run("studio.finish()")
  const bytes = Uint8Array.from(Buffer.from(base64, "base64"))
  return new Wave(new Float32Array(bytes.buffer), sampleRate)
}

// The clicks that mark an attic, which is written as in "4@1 - / - 3@2".
export function marking(attic) {
  return attic.split(" / ").flatMap((codes, row) =>
    codes.split(" ").flatMap((code, column) => {
      const label = `every ${code.replace("@", " from beat ")}`
      return code === "-" ? [] : [`#tile-${"ABCD"[row]}${column + 1}`, `[aria-label="${label}"]`]
    }),
  )
}

// Writes a plink as "o" and a splash as "X", knowing each by its pitch.
export function strip(beats) {
  const drips = beat => (beat.hasTone(880) ? "o" : "") + (beat.hasTone(370) ? "X" : "")
  return beats.map(beat => drips(beat) || ".").join("")
}

// A tempo goes by the length of its beat, in milliseconds.
export const tempos = [520, 360, 240]
export const tempo = lengthMs => `[aria-label="Tempo"] > :nth-child(${tempos.indexOf(lengthMs) + 1})`

export const writtenStrips = ".controls label:nth-child(1) input"
export const metronome = ".controls label:nth-child(2) input"
export const takeOutMyLeaks = ".controls label:nth-child(3) input"
export const fourthAttic = "3@1 4@1 / - 6@3"
export const firstTempest = "3@1 - 2@2 2@1 / 4@1 - 2@1 3@2 / 4@4 4@1 4@1 4@2 / 4@1 - 3@2 -"
