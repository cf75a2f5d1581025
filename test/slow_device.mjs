#!/usr/bin/env node
// Listens to the built page on a device that stalls, or is slow to synthesize.
import assert from "node:assert/strict"
import { test } from "node:test"
import { record } from "./support/recording.mjs"
import { firstTempest, fourthAttic, marking } from "./support/steps.mjs"

// The metronome alone, in the first attic's dry row. The knock is left out, since it rings longer.
async function gapsBetweenTicks(steps) {
  return (await record("/?attic=1", steps)).part(300).gapsMs(30)
}

test("a pan doesn't rush after the page has stalled", async () => {
  const gaps = await gapsBetweenTicks(["#pan-B", 1000, { stall: 400 }, 1500])
  assert.equal(Math.min(...gaps), 360, `Its beats last ${gaps.join(", ")} ms.`)
})

test("a stall of any length stretches at most one beat, and the rest keep strict time", async () => {
  for (const stall of [80, 160, 240, 320, 480, 640, 2000]) {
    const gaps = await gapsBetweenTicks(["#pan-B", 1080, { stall }, 1500])
    const uneven = gaps.filter(gap => gap !== 360)
    const isFair = uneven.length <= 1 && uneven.every(gap => 360 < gap && gap < 360 + stall + 50)
    assert.ok(isFair && gaps.length >= 5, `After ${stall} ms, its beats last ${gaps.join(", ")} ms.`)
  }
})

// A slow device may start later, by some of the studio's steps of 8 ms. The first second is left
// out, while the limiter settles.
async function assertSameWhenSlow(address, start, slowSynthesis) {
  const [quick, slow] = await Promise.all(
    [start, [{ slowSynthesis }, ...start]].map(async steps => {
      const wave = await record(address, [...steps, 7000])
      return wave.part(8 * Math.round(wave.onsetMs() / 8)).part(1000, 6000)
    }),
  )

  assert.equal(quick.firstDifferenceMs(slow), undefined)
}

test("a dense piece keeps time on a device that takes 24 ms over each new pitch", async () => {
  await assertSameWhenSlow("/?attic=tempest-0", marking(firstTempest), 24)
})

for (const [name, start] of [
  ["a pan", ["#pan-2"]],
  ["yours", [...marking("3@2 4@3"), "#yours-A .play"]],
  ["the piece", marking(fourthAttic)],
]) {
  test(`${name} keeps time even if a sound takes longer than a beat to synthesize`, async () => {
    await assertSameWhenSlow("/?attic=4", start, 400)
  })
}
