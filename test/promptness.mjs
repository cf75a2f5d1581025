#!/usr/bin/env node
// Beats are sent to the speaker well ahead. These check that a change is still heard soon.
import assert from "node:assert/strict"
import { test } from "node:test"
import { record, startMs, strip } from "./support/recording.mjs"
import { marking, metronome, tempo, tempos } from "./support/steps.mjs"

for (const lengthMs of tempos) {
  // This makes a change half a second before beat 5 of Yours, and gives the sound from that beat on.
  async function afterChange(change) {
    const beatMs = startMs + 4 * lengthMs
    const steps = [tempo(lengthMs), "#yours-A .play", beatMs - 507, ...change, 3000]
    return (await record("/?attic=12", steps)).part(beatMs)
  }

  test(`a mark, the metronome and the tempo are followed in half a second, at ${lengthMs} ms a beat`, async () => {
    assert.equal(strip((await afterChange(marking("2@1"))).beats(4, lengthMs)), "o.o.")
    assert.ok((await afterChange([metronome])).peak() < 0.001)

    const otherMs = lengthMs === 360 ? 240 : 360
    assert.deepEqual((await afterChange([tempo(otherMs)])).gapsMs(30).slice(0, 3), Array(3).fill(otherMs))
  })
}
