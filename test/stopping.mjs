#!/usr/bin/env node
// Listens to the built page as a track is stopped, or another takes over from it.
import assert from "node:assert/strict"
import { test } from "node:test"
import { audible, record, strip } from "./support/recording.mjs"
import { marking, metronome, takeOutMyLeaks, tempo, tempos } from "./support/steps.mjs"

// What was struck before the click may ring on, and takes a moment to pass the limiter.
function assertNothingIsStruckAfter(wave, clickMs) {
  const ringing = wave.part(Math.max(clickMs - 30, 0), clickMs + 20).peak()
  const later = wave.part(clickMs + 20).peak()
  assert.ok(later < ringing + audible, `Something is struck after a click at ${clickMs} ms.`)
}

// Cloudburst's row C drips on every beat.
for (const lengthMs of tempos) {
  test(`whenever a pan is stopped, nothing more is struck, at ${lengthMs} ms a beat`, async () => {
    for (const stopMs of [8, 200, 1000, 1120, 1240, 1360]) {
      const wave = await record("/?attic=12", [tempo(lengthMs), "#pan-C", stopMs, "#pan-C", 600])
      assertNothingIsStruckAfter(wave, stopMs)
    }
  })
}

test("a pan that's stopped dies away to silence", async () => {
  const wave = await record("/?attic=4", [metronome, "#pan-A", 11 * 360 + 200, "#pan-A", 3000])
  assert.ok(wave.peak() > audible && wave.part(12 * 360).peak() < 0.001)
})

test("so does others, once the switch is turned", async () => {
  const start = [metronome, takeOutMyLeaks, ...marking("- / - / - 4@1 6@1"), "#others-C .play"]
  const wave = await record("/?attic=tempest-0", [...start, 12 * 360 + 200, takeOutMyLeaks, 3000])
  assert.ok(wave.peak() > audible && wave.part(13 * 360).peak() < 0.001)
})

test("a pan is heard at once, and so is another that takes over from it", async () => {
  const wave = await record("/?attic=4", [metronome, "#pan-A", 960, "#pan-2", 13 * 360])
  assert.ok(wave.onsetMs() < 120 && wave.part(960).onsetMs() < 120)
  assert.equal(strip(wave.part(960).beats(12, 360)), "o.o.o...X...")
})

test("a pan that takes over just before the other's next drip doesn't inherit it", async () => {
  const wave = await record("/?attic=4", ["#pan-A", 1136, "#pan-B", 13 * 360])
  assert.equal(strip(wave.part(1136).beats(12, 360)), "..o.....o...")
})

// Each of these strikes on beat 5 in the first attic, whose row B is dry.
for (const [name, start, lengthMs] of [
  ["a pan", ["#pan-A"], 360],
  ["yours", [...marking("4@1"), "#yours-A .play"], 360],
  ["the piece", marking("- 4@1"), 190],
]) {
  test(`whenever a dry row takes over from ${name}, nothing more is struck`, async () => {
    for (let clickMs = 4 * lengthMs; clickMs < 5 * lengthMs; clickMs += 56) {
      const wave = await record("/?attic=1", [metronome, ...start, clickMs, "#pan-B", 400])
      assert.ok(wave.onsetMs() < 120)
      assertNothingIsStruckAfter(wave, clickMs)
    }
  })
}
