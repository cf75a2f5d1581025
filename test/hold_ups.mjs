#!/usr/bin/env node
// Listens to the built page while it's held up, as a modest phone is by each mark.
import assert from "node:assert/strict"
import { test } from "node:test"
import { record, tempo, tempos } from "./support/recording.mjs"

for (const lengthMs of tempos) {
  test(`every beat lasts ${lengthMs} ms through eight hold-ups of 300`, async () => {
    const holdUps = Array(8).fill([704, { stall: 300 }]).flat()
    const wave = await record("/?attic=12", [tempo(lengthMs), "#pan-A", ...holdUps, 1000])

    // A tick and a drip don't take quite as long to become audible.
    const gaps = wave.gapsMs(220)
    assert.deepEqual(gaps.filter(gap => Math.abs(gap - lengthMs) >= 2), [])
    assert.equal(gaps.length, Math.floor(8900 / lengthMs))
  })
}
