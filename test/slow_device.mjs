#!/usr/bin/env node
// Listens to the built page on a device that's slow to synthesize.
import assert from "node:assert/strict"
import { test } from "node:test"
import { record } from "./support/recording.mjs"
import { firstTempest, fourthAttic, marking } from "./support/steps.mjs"

// A slow device may start later, by some of the studio's steps of 8 ms. The first second is left
// out, while the limiter settles.
async function assertSameWhenSlow(address, start, slowSynthesis) {
  const [quick, slow] = await Promise.all(
    [start, [{ slowSynthesis }, ...start]].map(async steps => {
      const wave = await record(address, [...steps, 7000])
      return wave.part(8 * Math.round(wave.onsetMs() / 8)).part(1000, 6000)
    }),
  )

  assert.equal(quick.firstDifferenceMs(slow), undefined)
}

test("a dense piece keeps time on a device that takes 24 ms over each new pitch", async () => {
  await assertSameWhenSlow("/?attic=tempest-0", marking(firstTempest), 24)
})

for (const [name, start] of [
  ["a pan", ["#pan-2"]],
  ["yours", [...marking("3@2 4@3"), "#yours-A .play"]],
  ["the piece", marking(fourthAttic)],
]) {
  test(`${name} keeps time even if a sound takes longer than a beat to synthesize`, async () => {
    await assertSameWhenSlow("/?attic=4", start, 400)
  })
}
