#!/usr/bin/env node
// The bar of seasons can be read in a contrast theme, light or dark.
import { countIn, distance, inChromium, thuAfter } from "./browser.mjs"

// The bar as it's painted: ● for a dot, ✕ for a cross and ○ for a place to come, with brackets for
// the ring. Anything else is a question mark.
async function paintedBar(tab) {
  const [picture, places] = [await tab.picture(), await tab.boxes(".seasons li")]
  const isInked = (x, y) => distance(picture.at(x, y), picture.at(1, 1)) > 100
  return places.map(({ x, y, width, height }) => {
    const hasInk = (from, to) => countIn({ left: x + width / 2 - 1, right: x + width / 2, top: y + from, bottom: y + to }, isInked) > 0
    const [hasRim, hasMiddle] = [hasInk(-0.5, 2), isInked(x + width / 2, y + height / 2)]
    const hasArms = isInked(x + width / 4, y + height / 4) && isInked(x + width * 3 / 4, y + height / 4)
    const mark = hasRim ? (hasMiddle ? "●" : "○") : hasMiddle && hasArms ? "✕" : "?"
    return hasInk(-4, -1) ? `(${mark})` : mark
  }).join("")
}

await inChromium(async (tab, report) => {
  for (const theme of ["light", "dark"]) {
    await tab.setContrast(theme)
    await tab.show(thuAfter(6))
    const bar = await paintedBar(tab)
    if (bar != "●●●●●✕(○)○○○○○○○○○") report(`In a ${theme} theme, the bar is ${bar}`)
  }
})
