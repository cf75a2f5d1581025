#!/usr/bin/env node
// Listens to the built page while it's held up, as a modest phone is by each mark.
import assert from "node:assert/strict"
import { test } from "node:test"
import { audible, record, startMs } from "./support/recording.mjs"
import { fourthAttic, marking, takeOutMyLeaks, tempo, tempos, visit } from "./support/steps.mjs"

for (const lengthMs of tempos) {
  test(`every beat lasts ${lengthMs} ms through eight hold-ups of 300`, async () => {
    const holdUps = Array(8).fill([704, { stall: 300 }]).flat()
    const wave = await record("/?attic=12", [tempo(lengthMs), "#pan-A", ...holdUps, 1000])

    // A tick and a drip don't take quite as long to become audible.
    const gaps = wave.gapsMs(220)
    assert.deepEqual(gaps.filter(gap => Math.abs(gap - lengthMs) >= 2), [])
    assert.equal(gaps.length, Math.floor(8900 / lengthMs))
  })
}

// The first hold-up comes straight after the click. The rest fall all round the beat, and some have
// only a moment between them.
const stalls = [304, 304, 152, 304, 232, 304, 304]
const pauses = [8, 56, 8, 136, 16, 88, 216, 8, 40, 320, 104]
const rough = Array.from({ length: 22 }, (_, i) => [{ stall: stalls[i % 7] }, pauses[i % 11]]).flat()
const smooth = rough.map(step => step.stall ?? step)

for (const [name, start] of [
  ["a pan", ["#pan-2"]],
  ["yours", [...marking("3@1 2@1"), "#yours-A .play"]],
  ["others", [takeOutMyLeaks, ...marking("4@3"), "#others-A .play"]],
]) {
  for (const lengthMs of tempos) {
    test(`${name} sounds just the same however it's held up, at ${lengthMs} ms a beat`, async () => {
      const [expected, heard] = await Promise.all(
        [smooth, rough].map(steps => record("/?attic=12", [tempo(lengthMs), ...start, ...steps])),
      )

      assert.ok(expected.part(7000).peak() > audible)
      assert.equal(heard.firstDifferenceMs(expected), undefined)
    })
  }
}

test("every note of the piece falls on its beat through eight hold-ups of 300", async () => {
  const holdUps = Array(8).fill([704, { stall: 304 }]).flat()
  const [expected, heard] = await Promise.all(
    [holdUps.map(step => step.stall ?? step), holdUps].map(steps =>
      record("/?attic=4", [...marking(fourthAttic), ...steps, 1000]),
    ),
  )

  assert.ok(expected.part(8500).peak() > audible)
  assert.equal(heard.firstDifferenceMs(expected), undefined)
})

// The metronome alone, in the first attic's dry row. The knock is left out, since it rings longer.
async function gapsBetweenTicks(steps) {
  return (await record("/?attic=1", steps)).part(300).gapsMs(30)
}

test("a pan doesn't rush after the page has stalled", async () => {
  const gaps = await gapsBetweenTicks(["#pan-B", 1000, { stall: 400 }, 1500])
  assert.equal(Math.min(...gaps), 360, `Its beats last ${gaps.join(", ")} ms.`)
})

test("a stall of any length stretches at most one beat, and the rest keep strict time", async () => {
  for (const stall of [80, 160, 240, 320, 480, 640, 2000]) {
    const gaps = await gapsBetweenTicks(["#pan-B", 1080, { stall }, 1500])
    const uneven = gaps.filter(gap => gap !== 360)
    const isFair = uneven.length <= 1 && uneven.every(gap => 360 < gap && gap < 360 + stall + 50)
    assert.ok(isFair && gaps.length >= 5, `After ${stall} ms, its beats last ${gaps.join(", ")} ms.`)
  }
})

test("the playhead stays with the sound, through hold-ups too", async () => {
  const { run } = await visit("/?attic=12", [tempo(240), "#pan-A"])
  const playhead = `[...document.querySelectorAll("#clue-A .cell")].findIndex(it => it.matches(".now"))`
  for (let nowMs = 0; nowMs < 4000; nowMs += 40) {
    if (nowMs % 800 === 0) {
      await run("studio.stall(280)")
      nowMs += 280
    }

    // A timer may be 40 ms late, but never early.
    await run("studio.wait(40)")
    const beats = [nowMs, nowMs + 40].map(ms => Math.floor((ms - startMs) / 240) % 12)
    assert.ok(beats.includes(await run(playhead)), `It's out after ${nowMs + 40} ms.`)
  }
})
