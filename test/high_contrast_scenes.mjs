#!/usr/bin/env node
// With the browser's forced colors on, every word and mark of every screen stands out from its
// ground, and every state that a view can give an element shows.
import assert from "node:assert/strict"
import { readFile, readdir } from "node:fs/promises"
import { test } from "node:test"
import { look, themes } from "./support/looking.mjs"
import { fourthAttic, marking, takeOutMyLeaks, writtenStrips } from "./support/steps.mjs"

const hint = ".paper header button"
const fourHints = Array(4).fill([hint, ".hint button"]).flat()

const scenes = {
  "yours": ["/?attic=4", [...marking("3@1 2@1 / 6@4"), "#tile-A2", "#yours-A .play", 2400]],
  "others": ["/?attic=4", [takeOutMyLeaks, ...marking("3@1 3@1"), "#others-A .play", 200]],
  "a hint": ["/?attic=4", [...fourHints, hint, ".prompt input", "#pan-A", 200]],
  "jots": ["/?attic=4", [writtenStrips, ...marking("6@1"), "#clue-A .cell", "#pan-A", 600]],
  "the piece": ["/?attic=4", [...marking(fourthAttic), 200]],
  "a solved attic's pan": ["/?attic=4", [...marking(fourthAttic), "#pan-A", 200]],
  "Attics": ["/?attic=1", [...marking("- 4@1"), "footer .primary", ".page > header button"]],
  "How to play": ["/?attic=1", ['[aria-label="How to play"]']],
}

// These lie on each other, so each kind is hidden by itself.
const marks = ["x-words, text", ".pulse, .drip, .chances *", ".playhead, .struck, .matched", "circle.hinted, .sign"]

// The states are read from the views, so a new one is looked at too. These few only decorate, or
// lay out, what the words and the shapes say anyway.
const decorations = [".detailed", ".dry", ".line", ".solved", ".wet"]
const views = (await readdir("site/src")).filter(name => name.endsWith(".stet"))
const source = (await Promise.all(views.map(name => readFile(`site/src/${name}`, "utf8")))).join("")
const classes = new Set([...source.matchAll(/\bclass(\.[\w-]+)=/g)].map(match => match[1]))
const states = [...classes, "[aria-pressed=true]", "[aria-current=true]"].filter(
  state => !decorations.includes(state),
)

// A tried beat is lit all down its column, so a flag or the playhead may cover one cell of that.
const among = { ".tried": ":not(.too-many, .may-be-more, .now)" }

const statesSeen = new Set()

for (const [name, [address, steps]] of Object.entries(scenes)) {
  for (const theme of themes) {
    test(`all of ${name} is plain in a ${theme} theme`, async () => {
      const page = await look(theme, address, steps)
      const faults = []
      for (const selector of marks) {
        if ((await page.count(selector)) === 0) continue
        faults.push(...(await page.faint(selector)).map(mark => `faint: ${mark}`))
      }

      for (const state of states) {
        if ((await page.count(state)) === 0) continue
        statesSeen.add(state)
        const unchanged = await page.unchangedWithout(state, { among: among[state] })
        faults.push(...unchanged.map(element => `${state} doesn't show: ${element}`))
      }

      assert.deepEqual(faults, [])
    })
  }
}

test("those scenes have every state", () => {
  assert.deepEqual(states.filter(state => !statesSeen.has(state)), [])
})
