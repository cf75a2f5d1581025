#!/usr/bin/env node
// Looks at the strips and the choices with the browser's forced colors on.
import assert from "node:assert/strict"
import { readFile } from "node:fs/promises"
import { test } from "node:test"
import { look, themes } from "./support/looking.mjs"
import { marking, takeOutMyLeaks } from "./support/steps.mjs"

const signs = JSON.parse(await readFile("site/src/signs.json", "utf8"))

// Writes a strip by what it says to a screen reader.
async function written(page, id) {
  return (await page.labels(`#${id} .cell`)).map(label => signs[label.split(": ")[1]]).join("")
}

for (const theme of themes) {
  test(`yours shows each drip that it plays, its flags and a playhead, in a ${theme} theme`, async () => {
    const page = await look(theme, "/?attic=3", [...marking("3@1"), "#yours-1 .play", 600])
    assert.equal(await written(page, "yours-1"), "O..O..o..O..")
    assert.deepEqual(await page.faint(".strip .single, .play x-words"), [])
    assert.deepEqual(await page.unchangedWithout(".too-many"), [])
    assert.deepEqual(await page.unchangedWithout(".now"), [])
  })

  test(`others shows each beat that has too many, in a ${theme} theme`, async () => {
    const page = await look(theme, "/?attic=3", [...marking("3@1"), takeOutMyLeaks])
    assert.equal(await written(page, "others-A"), "!oo..o.o..oo")
    assert.equal(await written(page, "others-1"), "!.o!.....!o.")
    assert.deepEqual(await page.faint(".others .pulse"), [])
    assert.deepEqual(await page.unchangedWithout(".too-many"), [])
  })

  test(`crossed-off choices are unlike the rest, in a ${theme} theme`, async () => {
    const page = await look(theme, "/?attic=3", ["#tile-A2", ".silences"])
    assert.equal(await page.count(".ruled-out"), 9)
    assert.deepEqual(await page.unchangedWithout(".ruled-out"), [])
  })

  test(`may be more, too many and silent are three different things, in a ${theme} theme`, async () => {
    const page = await look(theme, "/?attic=4", [takeOutMyLeaks, ...marking("3@1 3@1")])
    assert.equal(await written(page, "others-A"), "?..!o.!.o!..")
    assert.deepEqual(await page.unchangedWithout(".too-many"), [])
    assert.deepEqual(await page.unchangedWithout(".may-be-more"), [])
    assert.deepEqual(await page.unchangedWithout(".may-be-more", { instead: "too-many" }), [])
  })
}
