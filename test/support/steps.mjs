// Opens the built page in Chromium, and takes a player's steps in it.
import { readFile } from "node:fs/promises"
import { after } from "node:test"
import { openSite } from "./chromium.mjs"

const studio = await readFile(new URL("studio.js", import.meta.url), "utf8")
const site = await openSite(process.env.SITE, studio)
after(() => site.close())

// Each step is the selector of something to click, a number of milliseconds to wait, or another
// of the studio's calls, as in `{ stall: 400 }`.
export async function visit(address, steps) {
  const page = await site.visit(address)
  for (const step of steps) {
    const call = { number: { wait: step }, string: { click: step }, object: step }[typeof step]
    const [[name, argument]] = Object.entries(call)
    await page.run(`studio.${name}(${JSON.stringify(argument)})`)
  }

  return page
}

// The clicks that mark an attic, which is written as in "4@1 - / - 3@2".
export function marking(attic) {
  return attic.split(" / ").flatMap((codes, row) =>
    codes.split(" ").flatMap((code, column) => {
      const label = `every ${code.replace("@", " from beat ")}`
      return code === "-" ? [] : [`#tile-${"ABCD"[row]}${column + 1}`, `[aria-label="${label}"]`]
    }),
  )
}

// A tempo goes by the length of its beat, in milliseconds.
export const tempos = [520, 360, 240]
export const tempo = lengthMs => `[aria-label="Tempo"] > :nth-child(${tempos.indexOf(lengthMs) + 1})`

export const writtenStrips = ".controls label:nth-child(1) input"
export const metronome = ".controls label:nth-child(2) input"
export const takeOutMyLeaks = ".controls label:nth-child(3) input"
export const fourthAttic = "3@1 4@1 / - 6@3"
export const firstTempest = "3@1 - 2@2 2@1 / 4@1 - 2@1 3@2 / 4@4 4@1 4@1 4@2 / 4@1 - 3@2 -"
