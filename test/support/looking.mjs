// Looks at the built page under a high-contrast theme, by taking pictures of it in Chromium.
import assert from "node:assert/strict"
import { readFile } from "node:fs/promises"
import { visit } from "./steps.mjs"

const darkroom = await readFile(new URL("darkroom.js", import.meta.url), "utf8")

export const themes = ["light", "dark"]

// The steps are as for `visit`. The page then stands still, since its timers are the studio's.
export async function look(theme, address, steps) {
  const { run, ask } = await visit(address, steps)
  const media = {
    "forced-colors": "active",
    "prefers-color-scheme": theme,
    "prefers-reduced-motion": "reduce",
  }

  const features = Object.entries(media).map(([name, value]) => ({ name, value }))
  await ask("Emulation.setEmulatedMedia", { features })
  const size = { width: 960, height: 960, deviceScaleFactor: 1, mobile: false }
  await ask("Emulation.setDeviceMetricsOverride", size)
  await run(darkroom)

  const call = (name, ...args) => run(`darkroom.${name}(...${JSON.stringify(args)})`)
  async function takePicture(name) {
    await call("settle")
    const { data } = await ask("Page.captureScreenshot", { optimizeForSpeed: true })
    await call("develop", name, data)
  }

  await takePicture("before")

  // Makes one of the darkroom's changes, and says what difference it made to each element.
  async function compare(change, ...args) {
    await call(change, ...args)
    await takePicture("after")
    const differences = await call("undoAndCompare")
    assert.ok(differences.length > 0, `Nothing matches ${args[0]}.`)
    return differences
  }

  const names = differences => differences.map(difference => difference.name)
  return {
    count: selector => call("count", selector),
    labels: selector => call("labels", selector),

    // The marks and words that can hardly be told from their ground. Words are `<x-words>`.
    async faint(selector) {
      return names((await compare("hide", selector)).filter(it => it.plainPixels < 2))
    },

    // The elements that look much the same once their state, such as ".now", is taken away, or
    // gives way to the class `instead`. As much has to change as a line along two sides would.
    async unchangedWithout(state, { among = "*", instead } = {}) {
      const differences = await compare("clear", state, among, instead)
      return names(differences.filter(it => it.plainPixels < it.width + it.height))
    },
  }
}
