#!/usr/bin/env node
// What a page test can't see of the funeral: the mouths and the ring as they're styled, and a
// browser that refuses to copy the eulogy.
import { inChromium, thuAfter } from "./browser.mjs"

// A mouth is drawn as a smile, and stops being one when it's turned upside down.
const countSmiles = () => [...document.querySelectorAll(".neighbor .smile")].filter(it => it.getScreenCTM().d > 0).length

const isRingDashed = () => getComputedStyle(document.querySelector(".absence")).strokeDasharray != "none"

function refuseToCopy() {
  navigator.clipboard.writeText = () => Promise.reject(new DOMException("Refused", "NotAllowedError"))
}

await inChromium(async (tab, report) => {
  for (const [seasons, expected] of [[14, 6], [16, 0]]) {
    await tab.show(thuAfter(seasons))
    const smiles = await tab.run(countSmiles)
    if (smiles != expected) report(`After ${seasons} seasons, ${smiles} neighbors are smiling`)
  }

  if (!await tab.run(isRingDashed)) report("The ring in your place isn't dashed")

  await tab.run(refuseToCopy)
  await tab.press(".eulogy button.primary")
  const shown = await tab.run(() => document.body.innerText)
  if (!shown.includes("This browser wouldn't copy it.")) report("A refusal to copy isn't told")
  if (shown.includes("The eulogy has been copied.")) report("The eulogy is said to be copied, though it wasn't")
})
