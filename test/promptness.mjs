#!/usr/bin/env node
// Beats are sent to the speaker well ahead. These check that the player doesn't have to wait for them.
import assert from "node:assert/strict"
import { test } from "node:test"
import { audible, record, strip } from "./support/recording.mjs"
import { marking, metronome, tempo, tempos, visit } from "./support/steps.mjs"

// The first beat sounds this long after the click.
const startMs = 90

// Cloudburst's row C drips on every beat.
for (const lengthMs of tempos) {
  test(`whenever a pan is stopped, nothing more is struck, at ${lengthMs} ms a beat`, async () => {
    for (const stopMs of [8, 200, 1000, 1120, 1240, 1360]) {
      const wave = await record("/?attic=12", [tempo(lengthMs), "#pan-C", stopMs, "#pan-C", 600])
      const ringing = wave.part(Math.max(stopMs - 30, 0), stopMs + 20).peak()
      assert.ok(wave.part(stopMs + 20).peak() < ringing + audible, `It plays on after ${stopMs} ms.`)
    }
  })
}

for (const lengthMs of tempos) {
  // This makes a change half a second before beat 5 of Yours, and gives the sound from that beat on.
  async function afterChange(change) {
    const beatMs = startMs + 4 * lengthMs
    const steps = [tempo(lengthMs), "#yours-A .play", beatMs - 507, ...change, 3000]
    return (await record("/?attic=12", steps)).part(beatMs)
  }

  test(`a mark, the metronome and the tempo are followed in half a second, at ${lengthMs} ms a beat`, async () => {
    assert.equal(strip((await afterChange(marking("2@1"))).beats(4, lengthMs)), "o.o.")
    assert.ok((await afterChange([metronome])).peak() < 0.001)

    const otherMs = lengthMs === 360 ? 240 : 360
    assert.deepEqual((await afterChange([tempo(otherMs)])).gapsMs(30).slice(0, 3), Array(3).fill(otherMs))
  })
}

test("the playhead stays with the sound, through hold-ups too", async () => {
  const { run } = await visit("/?attic=12", [tempo(240), "#pan-A"])
  const playhead = `[...document.querySelectorAll("#clue-A .cell")].findIndex(it => it.matches(".now"))`
  for (let nowMs = 0; nowMs < 4000; nowMs += 40) {
    if (nowMs % 800 === 0) {
      await run("studio.stall(280)")
      nowMs += 280
    }

    // A timer may be 40 ms late, but never early.
    await run("studio.wait(40)")
    const beats = [nowMs, nowMs + 40].map(ms => Math.floor((ms - startMs) / 240) % 12)
    assert.ok(beats.includes(await run(playhead)), `It's out after ${nowMs + 40} ms.`)
  }
})
