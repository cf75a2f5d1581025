#!/usr/bin/env node
// Listens to the built page while it's held up, as a modest phone is by each mark.
import assert from "node:assert/strict"
import { test } from "node:test"
import { audible, record } from "./support/recording.mjs"
import { fourthAttic, marking, takeOutMyLeaks, tempo, tempos } from "./support/steps.mjs"

for (const lengthMs of tempos) {
  test(`every beat lasts ${lengthMs} ms through eight hold-ups of 300`, async () => {
    const holdUps = Array(8).fill([704, { stall: 300 }]).flat()
    const wave = await record("/?attic=12", [tempo(lengthMs), "#pan-A", ...holdUps, 1000])

    // A tick and a drip don't take quite as long to become audible.
    const gaps = wave.gapsMs(220)
    assert.deepEqual(gaps.filter(gap => Math.abs(gap - lengthMs) >= 2), [])
    assert.equal(gaps.length, Math.floor(8900 / lengthMs))
  })
}

// The first hold-up comes straight after the click. The rest fall all round the beat, and some have
// only a moment between them.
const stalls = [304, 304, 152, 304, 232, 304, 304]
const pauses = [8, 56, 8, 136, 16, 88, 216, 8, 40, 320, 104]
const rough = Array.from({ length: 22 }, (_, i) => [{ stall: stalls[i % 7] }, pauses[i % 11]]).flat()
const smooth = rough.map(step => step.stall ?? step)

for (const [name, start] of [
  ["a pan", ["#pan-2"]],
  ["yours", [...marking("3@1 2@1"), "#yours-A .play"]],
  ["others", [takeOutMyLeaks, ...marking("4@3"), "#others-A .play"]],
]) {
  for (const lengthMs of tempos) {
    test(`${name} sounds just the same however it's held up, at ${lengthMs} ms a beat`, async () => {
      const [expected, heard] = await Promise.all(
        [smooth, rough].map(steps => record("/?attic=12", [tempo(lengthMs), ...start, ...steps])),
      )

      assert.ok(expected.part(7000).peak() > audible)
      assert.equal(heard.firstDifferenceMs(expected), undefined)
    })
  }
}

test("every note of the piece falls on its beat through eight hold-ups of 300", async () => {
  const holdUps = Array(8).fill([704, { stall: 304 }]).flat()
  const [expected, heard] = await Promise.all(
    [holdUps.map(step => step.stall ?? step), holdUps].map(steps =>
      record("/?attic=4", [...marking(fourthAttic), ...steps, 1000]),
    ),
  )

  assert.ok(expected.part(8500).peak() > audible)
  assert.equal(heard.firstDifferenceMs(expected), undefined)
})
