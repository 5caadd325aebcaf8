#!/usr/bin/env node
// A habit's lantern is painted small and a stake's large, whether they hang still, sway or tremble.
// This counts pixels, since a lantern's measured size can be right while it's painted wrong.
import { countIn, inChromium, middleOf, thuAfter } from "./browser.mjs"

// From the left, in Thu's second spring. Duc and Dr. Hanh have only habits.
const expected = "small large small large small large small small small large"

// The top cord's lanterns are red, and the sky and their glow aren't.
async function paintedSizes(tab) {
  const [picture, silks] = [await tab.picture(), await tab.boxes(".cord.vow-0 .silk")]
  const isRed = (x, y) => picture.at(x, y)[0] - picture.at(x, y)[1] > 35
  return silks.map(middleOf).sort((a, b) => a.x - b.x).map(({ x, y }) => {
    const area = countIn({ left: x - 18, right: x + 18, top: y - 8, bottom: y + 22 }, isRed)
    return area > 380 ? "large" : area > 120 && area < 300 ? "small" : `${area}px`
  }).join(" ")
}

await inChromium(async (tab, report) => {
  async function check(when) {
    const sizes = await paintedSizes(tab)
    if (sizes != expected) report(`${when}, the lanterns are: ${sizes}`)
  }

  await tab.show(thuAfter(6))
  await check("While the street moves")
  await tab.press("[aria-label='Pause the street']")
  await check("On a pause")
  await tab.press("[aria-label='Play the street']")
  await check("When it plays again")

  await tab.show(thuAfter(6, { visit: 4 }))
  await tab.pointAt(middleOf((await tab.boxes(".choice[data-breaks='0']"))[0]))
  const trembling = await tab.run(() => document.getAnimations().filter(it => it.animationName == "tremble").length)
  if (trembling != 10) report(`${trembling} lanterns tremble`)
  await check("While they tremble")
})
