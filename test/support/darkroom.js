// Runs in the page. It takes things out of the picture, and measures what difference that made.
window.darkroom = (() => {
  // This is the least that WCAG allows between a shape and its ground.
  const plainContrast = 3

  const pictures = {}
  const scene = document.querySelector("dialog[open]") ?? document.querySelector(".page")
  let changes = []

  // A text needs an element of its own, to be hidden without its ground.
  for (const parent of scene.querySelectorAll(":not(svg *)")) {
    for (const node of [...parent.childNodes]) {
      if (node.nodeType !== Node.TEXT_NODE || !node.data.trim()) continue
      const words = document.createElement("x-words")
      node.replaceWith(words)
      words.append(node)
    }
  }

  function showing(selector) {
    const { top, bottom } = scene.getBoundingClientRect()
    return [...scene.querySelectorAll(selector)].filter(element => {
      const box = element.getBoundingClientRect()
      return element.checkVisibility() && box.top >= top && box.bottom <= bottom
    })
  }

  function nameOf(element) {
    const owner = element.closest("[aria-label]")?.getAttribute("aria-label")
    const own = element.getAttribute("class") ?? element.textContent
    return [element.closest("[id]")?.id, owner, `<${element.localName}> ${own}`].filter(Boolean).join(" / ")
  }

  // `margin` is how far outside each element the change may show.
  function change(elements, margin, makeChange) {
    changes = elements.map(element => ({
      element,
      name: nameOf(element),
      box: element.getBoundingClientRect(),
      margin,
      attributes: [...element.attributes].map(({ name, value }) => [name, value]),
    }))

    elements.forEach(makeChange)
  }

  function luminances(picture, { x, y, width, height }, margin) {
    const { data } = picture.getImageData(x - margin, y - margin, width + 2 * margin, height + 2 * margin)
    const linear = i => (data[i] / 255) ** 2.2
    const at = i => 0.2126 * linear(i) + 0.7152 * linear(i + 1) + 0.0722 * linear(i + 2)
    return Array.from({ length: data.length / 4 }, (_, pixel) => at(4 * pixel) + 0.05)
  }

  return {
    count: selector => showing(selector).length,
    labels: selector => showing(selector).map(element => element.getAttribute("aria-label")),

    settle() {
      for (const animation of document.getAnimations()) animation.finish()
    },

    async develop(name, base64) {
      const image = await createImageBitmap(new Blob([Uint8Array.fromBase64(base64)]))
      const canvas = new OffscreenCanvas(image.width, image.height)
      pictures[name] = canvas.getContext("2d", { willReadFrequently: true })
      pictures[name].drawImage(image, 0, 0)
    },

    // Words in a drawing keep their halo, which is their ground.
    hide(selector) {
      change(showing(selector), 1, element => {
        if (element.localName === "text") element.style.fill = "transparent"
        else element.style.visibility = "hidden"
      })
    },

    // A state is a class, as in ".now", or an attribute, as in "[aria-pressed=true]".
    clear(state, among, instead) {
      change(showing(`:is(${among})${state}`), 4, element => {
        const [name] = state.match(/[\w-]+/)
        if (state.startsWith(".")) element.classList.remove(name)
        else element.setAttribute(name, "false")
        if (instead) element.classList.add(instead)
      })
    },

    undoAndCompare() {
      return changes.map(({ element, name, box, margin, attributes }) => {
        element.style.fill = element.style.visibility = ""
        for (const [key, value] of attributes) {
          if (key !== "style") element.setAttribute(key, value)
        }

        const [before, after] = [pictures.before, pictures.after].map(it => luminances(it, box, margin))
        const isPlain = (one, i) => Math.max(one / after[i], after[i] / one) >= plainContrast
        return { name, width: box.width, height: box.height, plainPixels: before.filter(isPlain).length }
      })
    },
  }
})()
