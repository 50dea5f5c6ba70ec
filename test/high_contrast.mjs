#!/usr/bin/env node
// Reads the page's pixels in high contrast, in the light scheme and the dark.
import { withTab } from "./support/chromium.mjs"

// Runs in the page, and leaves `luminanceAt` there for a picture of it.
async function takeIn(png) {
  const bytes = Uint8Array.from(atob(png), letter => letter.charCodeAt(0))
  const picture = await createImageBitmap(new Blob([bytes]))
  const pen = new OffscreenCanvas(picture.width, picture.height).getContext("2d")
  pen.drawImage(picture, 0, 0)
  const { data } = pen.getImageData(0, 0, picture.width, picture.height)
  const linear = byte => byte <= 10 ? byte / 3294.6 : ((byte / 255 + .055) / 1.055) ** 2.4
  window.luminanceAt = (x, y) => {
    const at = 4 * (Math.floor(y * devicePixelRatio) * picture.width + Math.floor(x * devicePixelRatio))
    return .2126 * linear(data[at]) + .7152 * linear(data[at + 1]) + .0722 * linear(data[at + 2])
  }

  window.contrastOf = shades => (Math.max(...shades) + .05) / (Math.min(...shades) + .05)
}

// The words on the screen that don't stand out from what's behind them by WCAG's 4.5 to 1. Disabled
// controls are meant to be faint, and the map is a picture, which keeps its own colors.
function faintWords() {
  const texts = [...document.querySelectorAll(".desk :not(:disabled, :disabled *, .map *)")]
    .flatMap(element => [...element.childNodes])
    .filter(node => node.nodeType == Node.TEXT_NODE && node.data.trim())

  return texts.filter(text => {
    const range = new Range()
    range.selectNode(text)
    const box = range.getClientRects()[0], shades = []
    if (!box) return false
    const onTop = document.elementFromPoint(box.left + box.width / 2, box.bottom - 1)
    if (!text.parentElement.closest("button, p, li, h1, h2, h3")?.contains(onTop)) return false

    // Just the middle of the line is read, so that a neighbor's edge can't pass for a letter.
    for (let y = box.top + box.height * .35; y < box.top + box.height * .7; y += .5) {
      for (let x = box.left + 1; x < box.right - 1; x += .5) shades.push(luminanceAt(x, y))
    }

    return contrastOf(shades) < 4.5
  }).map(text => text.data)
}

// How each sixth of the progress bar looks beside the page: solid, an outline, or not there.
function sixthsOfTheBar() {
  const box = document.querySelector(".depth").getBoundingClientRect()
  const shade = (along, across) => box.height > box.width
    ? luminanceAt(box.left + box.width * across, box.top + box.height * along)
    : luminanceAt(box.left + box.width * along, box.top + box.height * across)
  return [0, 1, 2, 3, 4, 5].map(sixth => {
    const isDrawn = across => contrastOf([shade((sixth + .5) / 6, across), luminanceAt(1, 1)]) >= 3
    return isDrawn(.5) ? "#" : [-.1, 0, .1].some(isDrawn) ? "-" : " "
  }).join("")
}

// Norchester's own past, an era at a time. Each tile's name is followed by its squares.
const past = [
  [["Bog", "C4"], ["Station", "D5"]],
  [["River", "F1", "F2", "F3", "G3", "G4", "G5", "G6"], ["Pond", "C4"]],
  [["Ferry", "F2"]],
  [["Ruin", "C3"]],
  [["Heath", "B2"], ["Fort", "C3"]],
  [["Stone circle", "B2"]],
]

// Plays the whole town, and looks at the page with each tile in hand and at the end.
async function play({ send, run, click, visit }, address, fail) {
  async function look(settled) {
    await run(takeIn, (await send("Page.captureScreenshot")).data)
    for (const faint of await run(faintWords)) fail(`"${faint}" can't be read.`)
    const bar = await run(sixthsOfTheBar)
    if (bar != "#".repeat(settled).padEnd(6, "-")) fail(`the bar is [${bar}] with ${settled} settled.`)
  }

  await visit(address)
  for (const [settled, tiles] of past.entries()) {
    await click(".dig")
    for (const [label, ...squares] of tiles) {
      await click(`.tray-tile[aria-label^='${label},']`)
      await look(settled)
      for (const square of squares) await click(`#square-${square}`)
    }
  }

  if (address.endsWith("hard")) await click(".dig")
  await click(".finale button")
  await look(6)
}

await withTab(async tab => {
  for (const scheme of ["light", "dark"]) {
    const features = { "forced-colors": "active", "prefers-color-scheme": scheme, "prefers-reduced-motion": "reduce" }
    await tab.send("Emulation.setEmulatedMedia", {
      features: Object.entries(features).map(([name, value]) => ({ name, value })),
    })

    for (const [width, address] of [[1280, "/?town=village-2"], [390, "/?town=village-2-hard"]]) {
      await tab.send("Emulation.setDeviceMetricsOverride", { width, height: 800, deviceScaleFactor: 2, mobile: false })
      await play(tab, address, what => {
        console.log(`In the ${scheme} scheme at ${width} px, ${what}`)
        process.exitCode = 1
      })
    }
  }
})
