#!/usr/bin/env node
// Whatever moves in the picture is painted just as it would be if it were held still at that moment.
// Chromium paints what's moving by another route, which has been known to lose a shape's size.
import { countIn, distance, inChromium, middleOf, thuAfter } from "./browser.mjs"

// The two routes smooth edges differently, so only a solid patch of difference counts.
function patches(moving, still, box) {
  const differs = (x, y) => distance(moving.at(x, y), still.at(x, y)) > 40
  return countIn(box, (x, y) => differs(x, y) && differs(x + 1, y) && differs(x, y + 1) && differs(x + 1, y + 1))
}

await inChromium(async (tab, report) => {
  // The scooters are moved by the page's own code, and can't be held to a moment.
  await tab.run(() => document.styleSheets[0].insertRule(".traffic { display: none }"))

  async function compare(screen) {
    await tab.run(() => document.getAnimations().forEach(it => Object.assign(it, { playbackRate: 1e-6, currentTime: 130 })))
    const moving = await tab.picture()
    await tab.run(() => document.getAnimations().forEach(it => it.pause()))
    const count = patches(moving, await tab.picture(), (await tab.boxes(".street"))[0])
    if (count > 0) report(`${screen}: ${count} pixels change when it's held still`)
    await tab.run(() => document.getAnimations().forEach(it => { it.playbackRate = 1; it.play() }))
  }

  await tab.show(thuAfter(6))
  await compare("Doors, with both kinds of bubble")

  await tab.show(thuAfter(6, { visit: 4 }))
  await tab.pointAt(middleOf((await tab.boxes(".choice[data-breaks='0']"))[0]))
  await compare("Trembling lanterns, in the rain")
  await tab.press(".choice[data-breaks='0']")
  await compare("Lanterns going out")

  await tab.show(thuAfter(6, { visit: 3 }, { choose: 0 }))
  await compare("A star")

  await tab.show(thuAfter(0, { visit: 0 }))
  await tab.press(".choice")
  await compare("New lanterns being hung")

  await tab.show(thuAfter(15))
  await compare("The flood")
  await tab.show(thuAfter(16))
  await compare("The funeral")
})
