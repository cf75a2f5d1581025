// Plays the built page in Chromium, and reads back what it put out.
import assert from "node:assert/strict"
import { visit } from "./steps.mjs"

// A tick is louder than this, and what's left of a drip by the next beat is quieter.
export const audible = 0.025

// The first beat sounds this long after the click.
export const startMs = 90

class Wave {
  constructor(samples, sampleRate) {
    Object.assign(this, { samples, sampleRate })
  }

  part(fromMs, toMs = Infinity) {
    const index = ms => Math.round((ms * this.sampleRate) / 1000)
    return new Wave(this.samples.subarray(index(fromMs), index(toMs)), this.sampleRate)
  }

  peak() {
    return this.samples.reduce((most, sample) => Math.max(most, Math.abs(sample)), 0)
  }

  onsetMs() {
    const index = this.samples.findIndex(sample => Math.abs(sample) > audible)
    assert.ok(index >= 0, "There's nothing to hear.")
    return (index * 1000) / this.sampleRate
  }

  // This is undefined if the two sound the same.
  firstDifferenceMs(other) {
    const index = this.samples.findIndex((sample, i) => !(Math.abs(sample - other.samples[i]) < audible))
    return index < 0 ? undefined : Math.round((index * 1000) / this.sampleRate)
  }

  // The time from each sound to the next, for those that die away within `ringMs`.
  gapsMs(ringMs) {
    const onsets = [this.onsetMs()]
    for (let from; this.part((from = onsets.at(-1) + ringMs)).peak() > audible; ) {
      onsets.push(from + this.part(from).onsetMs())
    }

    return onsets.slice(1).map((onset, i) => Math.round(onset - onsets[i]))
  }

  // The first tenth of a second of each beat, counting from the first sound.
  beats(count, lengthMs) {
    const first = this.onsetMs()
    const starts = Array.from({ length: count }, (_, beat) => first + beat * lengthMs)
    return starts.map(start => this.part(start, start + 100))
  }

  // Whether one frequency is plainly there, by one term of a Fourier transform.
  hasTone(hertz) {
    const turn = (2 * Math.PI * hertz) / this.sampleRate
    const sum = wave => this.samples.reduce((total, sample, i) => total + sample * wave(turn * i), 0)
    return (2 * Math.hypot(sum(Math.cos), sum(Math.sin))) / this.samples.length > 0.05
  }
}

// The steps are as for `visit`.
export async function record(address, steps) {
  const { run } = await visit(address, steps)
  const { base64, sampleRate } = await run("studio.finish()")
  const bytes = Uint8Array.from(Buffer.from(base64, "base64"))
  return new Wave(new Float32Array(bytes.buffer), sampleRate)
}

// Writes a plink as "o" and a splash as "X", knowing each by its pitch.
export function strip(beats) {
  const drips = beat => (beat.hasTone(880) ? "o" : "") + (beat.hasTone(370) ? "X" : "")
  return beats.map(beat => drips(beat) || ".").join("")
}
