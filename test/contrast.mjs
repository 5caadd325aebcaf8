#!/usr/bin/env node
// A contrast theme, light or dark, takes away background colors. The bar of seasons can still be
// read, and nothing else that's only a patch of color disappears.
import { countIn, distance, inChromium, thuAfter } from "./browser.mjs"

// The bar as it's painted: ● for a dot, ✕ for a cross and ○ for a place to come, with brackets for
// the ring. Anything else is a question mark.
function paintedBar(places, isInked) {
  return places.map(({ x, y, width, height }) => {
    const hasInk = (from, to) => countIn({ left: x + width / 2 - 1, right: x + width / 2, top: y + from, bottom: y + to }, isInked) > 0
    const [hasRim, hasMiddle] = [hasInk(-0.5, 2), isInked(x + width / 2, y + height / 2)]
    const hasArms = isInked(x + width / 4, y + height / 4) && isInked(x + width * 3 / 4, y + height / 4)
    const mark = hasRim ? (hasMiddle ? "●" : "○") : hasMiddle && hasArms ? "✕" : "?"
    return hasInk(-4, -1) ? `(${mark})` : mark
  }).join("")
}

// Whatever has a background color and no words, and is in the window.
const patchesOfColor = () => [...document.querySelectorAll(".page *")]
  .filter(it => !it.textContent.trim() && getComputedStyle(it).backgroundColor != "rgba(0, 0, 0, 0)")
  .map(it => ({ name: it.getAttribute("class") ?? it.localName, box: it.getBoundingClientRect().toJSON() }))
  .filter(({ box }) => box.width > 1 && box.top >= 0 && box.bottom <= innerHeight)

const screens = [
  ["The builder", "{}", ""],
  ["The first doors", thuAfter(0), "(○)○○○○○○○○○○○○○○○"],
  ["The doors of the second spring", thuAfter(6), "●●●●●✕(○)○○○○○○○○○"],
  ["A scene", thuAfter(6, { visit: 4 }), "●●●●●✕(○)○○○○○○○○○"],
  ["News of a vow that was kept", thuAfter(6, { visit: 4 }, { choose: 0 }), "●●●●●✕(●)○○○○○○○○○"],
  ["News of one that was broken", thuAfter(6, { visit: 4 }, { choose: 1 }), "●●●●●✕(✕)○○○○○○○○○"],
  ["A season at home", thuAfter(6, { visit: 4 }, "go_home", "go_on"), "●●●●●✕●(○)○○○○○○○○"],
  ["The eulogy", thuAfter(16), "●●●●●✕✕●●✕●●✕●●✕"],
]

await inChromium(async (tab, report) => {
  for (const [screen, life, expected] of screens) {
    await tab.setContrast(null)
    await tab.show(life)
    const patches = await tab.run(patchesOfColor)

    for (const theme of ["light", "dark"]) {
      await tab.setContrast(theme)
      const picture = await tab.picture()
      const isInked = (x, y) => distance(picture.at(x, y), picture.at(1, 1)) > 100

      const bar = paintedBar(await tab.boxes(".seasons li"), isInked)
      if (bar != expected) report(`${screen}, ${theme}: the bar is ${bar}`)

      const lost = new Set(patches.filter(({ box }) => countIn(box, isInked) == 0).map(it => it.name))
      if (lost.size > 0) report(`${screen}, ${theme}: nothing is left of ${[...lost].join(", ")}`)
    }
  }
})
