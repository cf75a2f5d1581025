#!/usr/bin/env node
// Listens to what the built page really puts out. The tests in site/src use a fake speaker.
import assert from "node:assert/strict"
import { readFile } from "node:fs/promises"
import { after, test } from "node:test"
import { openSite } from "./support/chromium.mjs"

const studio = await readFile(new URL("support/studio.js", import.meta.url), "utf8")
const site = await openSite(process.env.SITE, studio)
after(() => site.close())

// A tick is louder than this, and what's left of a drip by the next beat is quieter.
const audible = 0.025

class Wave {
  constructor(samples, sampleRate) {
    Object.assign(this, { samples, sampleRate })
  }

  part(fromMs, toMs = Infinity) {
    const index = ms => Math.round((ms * this.sampleRate) / 1000)
    return new Wave(this.samples.subarray(index(fromMs), index(toMs)), this.sampleRate)
  }

  peak() {
    return this.samples.reduce((most, sample) => Math.max(most, Math.abs(sample)), 0)
  }

  onsetMs() {
    const index = this.samples.findIndex(sample => Math.abs(sample) > audible)
    assert.ok(index >= 0, "There's nothing to hear.")
    return (index * 1000) / this.sampleRate
  }

  // The time from each sound to the next, for those that die away within `ringMs`.
  gapsMs(ringMs) {
    const onsets = [this.onsetMs()]
    for (let from; this.part((from = onsets.at(-1) + ringMs)).peak() > audible; ) {
      onsets.push(from + this.part(from).onsetMs())
    }

    return onsets.slice(1).map((onset, i) => Math.round(onset - onsets[i]))
  }

  // The first tenth of a second of each beat, counting from the first sound.
  beats(count, lengthMs) {
    const first = this.onsetMs()
    const starts = Array.from({ length: count }, (_, beat) => first + beat * lengthMs)
    return starts.map(start => this.part(start, start + 100))
  }

  // Whether one frequency is plainly there, by one term of a Fourier transform.
  hasTone(hertz) {
    const turn = (2 * Math.PI * hertz) / this.sampleRate
    const sum = wave => this.samples.reduce((total, sample, i) => total + sample * wave(turn * i), 0)
    return (2 * Math.hypot(sum(Math.cos), sum(Math.sin))) / this.samples.length > 0.05
  }
}

// Each step is the selector of something to click, a number of milliseconds to wait, or another
// of the studio's calls, as in `{ stall: 400 }`.
async function record(address, steps) {
  const run = await site.visit(address)
  for (const step of steps) {
    const call = { number: { wait: step }, string: { click: step }, object: step }[typeof step]
    const [[name, argument]] = Object.entries(call)
    await run(`studio.${name}(${JSON.stringify(argument)})`)
  }

  const { base64, sampleRate } = await run("studio.finish()")
  const bytes = Uint8Array.from(Buffer.from(base64, "base64"))
  return new Wave(new Float32Array(bytes.buffer), sampleRate)
}

// The clicks that mark an attic, which is written as in "4@1 - / - 3@2".
function marking(attic) {
  return attic.split(" / ").flatMap((codes, row) =>
    codes.split(" ").flatMap((code, column) => {
      const label = `every ${code.replace("@", " from beat ")}`
      return code === "-" ? [] : [`#tile-${"ABCD"[row]}${column + 1}`, `[aria-label="${label}"]`]
    }),
  )
}

// Writes a plink as "o" and a splash as "X", knowing each by its pitch.
function strip(beats) {
  const drips = beat => (beat.hasTone(880) ? "o" : "") + (beat.hasTone(370) ? "X" : "")
  return beats.map(beat => drips(beat) || ".").join("")
}

const metronome = ".controls label:nth-child(2) input"
const fourthAttic = "3@1 4@1 / - 6@3"
const firstTempest = "3@1 - 2@2 2@1 / 4@1 - 2@1 3@2 / 4@4 4@1 4@1 4@2 / 4@1 - 3@2 -"
const rowA = "X..oo.o.oo.."

for (const [position, lengthMs] of [520, 360, 240].entries()) {
  test(`a pan plays its strip in strict time, at ${lengthMs} ms a beat`, async () => {
    const tempo = `[aria-label="Tempo"] > :nth-child(${position + 1})`
    const wave = await record("/?attic=4", [tempo, "#pan-A", 25 * lengthMs])
    const beats = wave.beats(24, lengthMs)
    assert.equal(strip(beats), rowA + rowA)
    assert.deepEqual([...beats.keys()].filter(beat => beats[beat].hasTone(150)), [0, 12])

    for (const beat of beats.keys()) {
      const dueMs = wave.onsetMs() + beat * lengthMs
      const errorMs = wave.part(dueMs - 20).onsetMs() - 20
      assert.ok(Math.abs(errorMs) < 2, `Beat ${beat + 1} is out by ${errorMs} ms.`)
    }

    assert.ok(wave.peak() < 1, `It peaks at ${wave.peak()}.`)
  })
}

// The metronome alone, in the first attic's dry row. The knock is left out, since it rings longer.
async function gapsBetweenTicks(steps) {
  return (await record("/?attic=1", steps)).part(300).gapsMs(30)
}

test("a pan doesn't rush after the page has stalled", async () => {
  const gaps = await gapsBetweenTicks(["#pan-B", 1000, { stall: 400 }, 1500])
  assert.equal(Math.min(...gaps), 360, `Its beats last ${gaps.join(", ")} ms.`)
})

test("a stall of any length stretches at most one beat, and the rest keep strict time", async () => {
  for (const stall of [80, 160, 240, 320, 480, 640, 2000]) {
    const gaps = await gapsBetweenTicks(["#pan-B", 1080, { stall }, 1500])
    const uneven = gaps.filter(gap => gap !== 360)
    const isFair = uneven.length <= 1 && uneven.every(gap => 360 < gap && gap < 360 + stall + 50)
    assert.ok(isFair && gaps.length >= 5, `After ${stall} ms, its beats last ${gaps.join(", ")} ms.`)
  }
})

test("without the metronome a silent beat is silent, and so is a pan that's stopped", async () => {
  const wave = await record("/?attic=4", [metronome, "#pan-A", 11 * 360 + 200, "#pan-A", 3000])
  const beats = wave.beats(12, 360)
  assert.equal(strip(beats), rowA)
  assert.deepEqual(beats.map(beat => beat.peak() < 0.001), [...rowA].map(mark => mark === "."))
  assert.ok(wave.part(12 * 360).peak() < 0.001)
})

test("a pan is heard at once, and so is another that takes over from it", async () => {
  const wave = await record("/?attic=4", [metronome, "#pan-A", 960, "#pan-2", 13 * 360])
  assert.ok(wave.onsetMs() < 120 && wave.part(960).onsetMs() < 120)
  assert.equal(strip(wave.part(960).beats(12, 360)), "o.o.o...X...")
})

test("a pan that takes over just before the other's next drip doesn't inherit it", async () => {
  const wave = await record("/?attic=4", ["#pan-A", 1136, "#pan-B", 13 * 360])
  assert.equal(strip(wave.part(1136).beats(12, 360)), "..o.....o...")
})

// Each of these strikes on beat 5 in the first attic, whose row B is dry.
for (const [name, start, lengthMs] of [
  ["a pan", ["#pan-A"], 360],
  ["yours", [...marking("4@1"), "#guess-A .play"], 360],
  ["the piece", marking("- 4@1"), 190],
]) {
  test(`whenever a dry row takes over from ${name}, nothing more is struck`, async () => {
    for (let clickMs = 4 * lengthMs; clickMs < 5 * lengthMs; clickMs += 56) {
      const wave = await record("/?attic=1", [metronome, ...start, clickMs, "#pan-B", 400])
      assert.ok(wave.onsetMs() < 120)

      // What was struck before the click may ring on, and takes a moment to pass the limiter.
      const ringing = wave.part(clickMs - 30, clickMs + 20).peak()
      const later = wave.part(clickMs + 20).peak()
      assert.ok(later < ringing + audible, `Something is struck after a click at ${clickMs} ms.`)
    }
  })
}

test("a solved attic plays the notes of its piece, each on its beat", async () => {
  const wave = await record("/?attic=4", [...marking(fourthAttic), 14 * 190])
  const beats = wave.beats(13, 190)

  // The tune climbs through D, F sharp and A, and the second bar brings in a low B.
  const entries = [587.33, 739.99, 880, 246.94].map(hertz => beats.findIndex(it => it.hasTone(hertz)))
  assert.deepEqual(entries, [0, 3, 6, 12])
})

test("a piece that strikes eight pans at once doesn't clip, and dies away at its end", async () => {
  const wave = await record("/?attic=tempest-0", [...marking(firstTempest), 22_000])
  const endMs = 8 * 12 * 190
  assert.ok(wave.peak() < 1, `It peaks at ${wave.peak()}.`)
  assert.ok(wave.part(endMs).peak() > audible && wave.part(endMs + 2000).peak() < 0.001)
})

// A slow device may start later, by some of the studio's steps of 8 ms. The first second is left
// out, while the limiter settles.
async function assertSameWhenSlow(address, start, slowSynthesis) {
  const [quick, slow] = await Promise.all(
    [start, [{ slowSynthesis }, ...start]].map(async steps => {
      const wave = await record(address, [...steps, 7000])
      return wave.part(8 * Math.round(wave.onsetMs() / 8)).part(1000, 6000)
    }),
  )

  const index = quick.samples.findIndex((sample, i) => !(Math.abs(sample - slow.samples[i]) < audible))
  assert.equal(index, -1, `It differs ${Math.round(1000 + (index * 1000) / quick.sampleRate)} ms in.`)
}

test("a dense piece keeps time on a device that takes 24 ms over each new pitch", async () => {
  await assertSameWhenSlow("/?attic=tempest-0", marking(firstTempest), 24)
})

for (const [name, start] of [
  ["a pan", ["#pan-2"]],
  ["yours", [...marking("3@2 4@3"), "#guess-A .play"]],
  ["the piece", marking(fourthAttic)],
]) {
  test(`${name} keeps time even if a sound takes longer than a beat to synthesize`, async () => {
    await assertSameWhenSlow("/?attic=4", start, 400)
  })
}
