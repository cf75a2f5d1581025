// Runs in the page before its own script, and records what reaches the loudspeaker.
//
// The audio graph is Chromium's own, but it's rendered offline, in step with timers that move only
// while a test waits. So a recording is the same however slow or busy the machine is.
window.studio = (() => {
  // Most devices run at this rate, which isn't the one at which the page works out its samples.
  const sampleRate = 48000
  const longestSeconds = 25

  // This is a whole number of Web Audio's blocks of 128 samples.
  const stepMs = 8

  // Timers fire late by each of these in turn, as they would on a busy page.
  const latenessMs = [0, 32, 8, 24, 16]

  const timers = new Map()
  let lastTimer = 0
  let nowMs = 0
  let context

  // How long each new sound takes to synthesize, and how much such time is still to be rendered.
  let synthesisMs = 0
  let unrenderedMs = 0

  window.AudioBuffer = class extends AudioBuffer {
    constructor(options) {
      super(options)
      nowMs += synthesisMs
      unrenderedMs += synthesisMs
    }
  }

  performance.now = () => nowMs
  window.clearTimeout = id => timers.delete(id)
  window.setTimeout = (run, ms = 0, ...args) => {
    const dueMs = nowMs + ms + latenessMs[lastTimer % latenessMs.length]
    timers.set(++lastTimer, { dueMs, run: () => run(...args) })
    return lastTimer
  }

  // As in the strictest browsers, it stands still until it's resumed.
  window.AudioContext = class extends OfflineAudioContext {
    #isResumed = false
    #rendering

    constructor() {
      if (context) throw new Error("The page opened a second AudioContext.")
      super(1, longestSeconds * sampleRate, sampleRate)
      context = this
    }

    get currentTime() {
      return super.currentTime + unrenderedMs / 1000
    }

    async resume() {
      this.#isResumed = true
    }

    async renderStep() {
      if (!this.#isResumed) return

      // A pause is rounded up to the end of a block.
      const paused = super.suspend(this.currentTime + (stepMs - 1) / 1000)
      unrenderedMs = 0
      if (this.#rendering) await super.resume()
      else this.#rendering = this.startRendering()
      await paused
    }

    async finish() {
      if (!this.#rendering) throw new Error("The page never resumed its AudioContext.")
      const length = Math.round(this.currentTime * sampleRate)
      await super.resume()
      return (await this.#rendering).getChannelData(0).slice(0, length)
    }
  }

  function nextTurn() {
    const { port1, port2 } = new MessageChannel()
    port2.postMessage(null)
    return new Promise(resolve => (port1.onmessage = resolve))
  }

  return {
    async click(selector) {
      const deadline = Date.now() + 60_000
      while (!document.querySelector(selector)) {
        if (Date.now() > deadline) throw new Error(`Nothing matches ${selector}.`)
        await new Promise(requestAnimationFrame)
      }

      document.querySelector(selector).click()
      await nextTurn()
    },

    async wait(ms) {
      for (const endMs = nowMs + ms; nowMs < endMs; ) {
        await context?.renderStep()
        nowMs += stepMs
        for (const [id, timer] of timers) {
          if (timer.dueMs > nowMs) continue
          timers.delete(id)
          timer.run()
          await nextTurn()
        }
      }
    },

    // `ms` has to be a whole number of steps.
    slowSynthesis(ms) {
      synthesisMs = ms
    },

    // The sound goes on, but the page is too busy to run its timers.
    async stall(ms) {
      for (const endMs = nowMs + ms; nowMs < endMs; nowMs += stepMs) await context?.renderStep()
    },

    async finish() {
      if (!context) throw new Error("The page never opened an AudioContext.")
      const bytes = new Uint8Array((await context.finish()).buffer)
      return { sampleRate, base64: btoa(Array.from(bytes, b => String.fromCharCode(b)).join("")) }
    },
  }
})()
