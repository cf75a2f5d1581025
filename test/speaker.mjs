#!/usr/bin/env node
// Listens to what the built page really puts out. The tests in site/src use a fake speaker.
import assert from "node:assert/strict"
import { test } from "node:test"
import { audible, record, strip } from "./support/recording.mjs"
import { firstTempest, fourthAttic, marking, metronome, takeOutMyLeaks, tempo, tempos } from "./support/steps.mjs"

const rowA = "X..oo.o.oo.."

for (const lengthMs of tempos) {
  test(`a pan plays its strip in strict time, at ${lengthMs} ms a beat`, async () => {
    const wave = await record("/?attic=4", [tempo(lengthMs), "#pan-A", 25 * lengthMs])
    const beats = wave.beats(24, lengthMs)
    assert.equal(strip(beats), rowA + rowA)
    assert.deepEqual([...beats.keys()].filter(beat => beats[beat].hasTone(150)), [0, 12])

    for (const beat of beats.keys()) {
      const dueMs = wave.onsetMs() + beat * lengthMs
      const errorMs = wave.part(dueMs - 20).onsetMs() - 20
      assert.ok(Math.abs(errorMs) < 2, `Beat ${beat + 1} is out by ${errorMs} ms.`)
    }

    assert.ok(wave.peak() < 1, `It peaks at ${wave.peak()}.`)
  })
}

test("without the metronome a silent beat is silent", async () => {
  const wave = await record("/?attic=4", [metronome, "#pan-A", 12 * 360])
  const beats = wave.beats(12, 360)
  assert.equal(strip(beats), rowA)
  assert.deepEqual(beats.map(beat => beat.peak() < 0.001), [...rowA].map(mark => mark === "."))
})

// This row is "4@4 4@1 4@1 4@2", so the marks leave nothing of beat 1, and are too many on beat 7.
test("others plays what the marks leave of a pan", async () => {
  const start = [metronome, takeOutMyLeaks, ...marking("- / - / - 4@1 6@1"), "#others-C .play"]
  const wave = await record("/?attic=tempest-0", [...start, 12 * 360 + 200])

  // The beats are counted from the first sound, which is beat 2.
  assert.equal(strip(wave.beats(11, 360)), "o.ooo.ooo.o")
})

test("a solved attic plays the notes of its piece, each on its beat", async () => {
  const wave = await record("/?attic=4", [...marking(fourthAttic), 14 * 190])
  const beats = wave.beats(13, 190)

  // The tune climbs through D, F sharp and A, and the second bar brings in a low B.
  const entries = [587.33, 739.99, 880, 246.94].map(hertz => beats.findIndex(it => it.hasTone(hertz)))
  assert.deepEqual(entries, [0, 3, 6, 12])
})

test("a piece that strikes eight pans at once doesn't clip, and dies away at its end", async () => {
  const wave = await record("/?attic=tempest-0", [...marking(firstTempest), 22_000])
  const endMs = 8 * 12 * 190
  assert.ok(wave.peak() < 1, `It peaks at ${wave.peak()}.`)
  assert.ok(wave.part(endMs).peak() > audible && wave.part(endMs + 2000).peak() < 0.001)
})

test("nor does one that strikes ten, which is the most in any attic that the page offers", async () => {
  const answer = "6@6 2@2 6@6 - / 2@2 4@4 4@4 3@2 / 4@4 3@3 4@4 6@6 / 3@1 - - -"
  const wave = await record("/?attic=tempest-83201", [...marking(answer), 19_000])
  assert.ok(audible < wave.peak() && wave.peak() < 1, `It peaks at ${wave.peak()}.`)
})
