#!/usr/bin/env node
// Reads the page's pixels in high contrast, in the light scheme and the dark.
import { withTab } from "./support/chromium.mjs"

// Runs in the page, and leaves `luminanceAt` there for a picture of it.
async function takeIn(png) {
  const bytes = Uint8Array.from(atob(png), letter => letter.charCodeAt(0))
  const picture = await createImageBitmap(new Blob([bytes]))
  const pen = new OffscreenCanvas(picture.width, picture.height).getContext("2d")
  pen.drawImage(picture, 0, 0)
  const { data } = pen.getImageData(0, 0, picture.width, picture.height)
  const linear = byte => byte <= 10 ? byte / 3294.6 : ((byte / 255 + .055) / 1.055) ** 2.4
  window.luminanceAt = (x, y) => {
    const at = 4 * (Math.floor(y * devicePixelRatio) * picture.width + Math.floor(x * devicePixelRatio))
    return .2126 * linear(data[at]) + .7152 * linear(data[at + 1]) + .0722 * linear(data[at + 2])
  }

  window.contrastOf = shades => (Math.max(...shades) + .05) / (Math.min(...shades) + .05)
}

// The words in these elements that don't stand out from what's behind them by WCAG's 4.5 to 1.
function faintWords(selector) {
  const texts = [...document.querySelectorAll(selector)]
    .flatMap(element => [...element.childNodes])
    .filter(node => node.nodeType == Node.TEXT_NODE && node.data.trim())
  if (texts.length == 0) return [`anything in ${selector}`]

  return texts.filter(text => {
    const range = new Range()
    range.selectNode(text)
    const box = range.getClientRects()[0], shades = []
    if (!box) return false

    // Just the middle of the line is read, so that a neighbor's edge can't pass for a letter.
    for (let y = box.top + box.height * .35; y < box.top + box.height * .7; y += .5) {
      for (let x = box.left + 1; x < box.right - 1; x += .5) shades.push(luminanceAt(x, y))
    }

    return contrastOf(shades) < 4.5
  }).map(text => text.data)
}

// How each sixth of the progress bar looks beside the page: solid, an outline, or not there.
function sixthsOfTheBar() {
  const box = document.querySelector(".depth").getBoundingClientRect()
  const shade = (along, across) => box.height > box.width
    ? luminanceAt(box.left + box.width * across, box.top + box.height * along)
    : luminanceAt(box.left + box.width * along, box.top + box.height * across)
  return [0, 1, 2, 3, 4, 5].map(sixth => {
    const isDrawn = across => contrastOf([shade((sixth + .5) / 6, across), luminanceAt(1, 1)]) >= 3
    return isDrawn(.5) ? "#" : [-.1, 0, .1].some(isDrawn) ? "-" : " "
  }).join("")
}

await withTab(async ({ send, run, click, visit }) => {
  for (const scheme of ["light", "dark"]) {
    const features = { "forced-colors": "active", "prefers-color-scheme": scheme, "prefers-reduced-motion": "reduce" }
    await send("Emulation.setEmulatedMedia", {
      features: Object.entries(features).map(([name, value]) => ({ name, value })),
    })

    await send("Emulation.setDeviceMetricsOverride", { width: 1280, height: 800, deviceScaleFactor: 2, mobile: false })

    function fail(what) {
      console.log(`In the ${scheme} scheme, ${what}`)
      process.exitCode = 1
    }

    async function expectPlain(words, settled) {
      await run(takeIn, (await send("Page.captureScreenshot")).data)
      for (const faint of await run(faintWords, words)) fail(`"${faint}" can't be read.`)
      const bar = await run(sixthsOfTheBar)
      if (bar != "#".repeat(settled).padEnd(6, "-")) fail(`the bar is [${bar}] with ${settled} settled.`)
    }

    const pick = label => click(`.tray-tile[aria-label^='${label},']`)

    async function lay(label, ...squares) {
      await pick(label)
      for (const square of squares) await click(`#square-${square}`)
    }

    await visit("/?town=village-2")
    await click(".dig")
    await lay("Bog", "C4")
    await lay("Station", "D5")
    await click(".dig")
    await pick("River")
    await expectPlain("[aria-pressed=true] span, .stratum[aria-current] small", 1)
  }
})
