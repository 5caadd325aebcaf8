#!/usr/bin/env node
// A click on a neighbor who's asking takes their gold door. That's tried on their head, chest and
// feet, in each season of Thu's life that has askers, and all the way along their walk home from
// the last scene, which takes them past other people's doors.
import { inChromium, thuAfter } from "./browser.mjs"

// Who's asking, and the titles of their doors, as the story beside the picture has them.
const pleas = () => [...document.querySelectorAll(".door.is-asking")].map(door => ({
  name: door.querySelector(".plea").textContent.split(" is asking")[0],
  title: door.querySelector("strong").textContent,
}))

// Holds everyone this far into the walk, and gives a point this far down one of them. There's none
// if somebody else is in front.
function aimAt(name, milliseconds, depth) {
  for (const walk of document.getAnimations().filter(it => it instanceof CSSTransition)) {
    walk.pause()
    walk.currentTime = milliseconds
  }

  const people = [...document.querySelectorAll(".neighbor")]
  const place = people.findIndex(it => it.getAttribute("aria-label") == name)
  const [box, ...inFront] = people.slice(place).map(it => it.getBoundingClientRect())
  const [x, y] = [box.x + box.width / 2, box.y + box.height * depth]
  return inFront.some(it => it.left <= x && x <= it.right) ? null : { x, y }
}

await inChromium(async (tab, report) => {
  let clicks = 0
  for (let seasons = 1; seasons < 15; seasons++) {
    const atDoors = thuAfter(seasons)
    const atNews = atDoors.replace(/,"go_on"]/, "]")
    await tab.show(atDoors)
    for (const { name, title } of await tab.run(pleas)) {
      for (const [milliseconds, depth] of [[50, 0.5], [400, 0.2], [550, 0.97], [700, 0.5], [1100, 0.1], [1100, 0.97]]) {
        await tab.show(atNews)
        await tab.press(".onward button")
        const point = await tab.run(aimAt, name, milliseconds, depth)
        if (!point) continue

        await tab.clickAt(point)
        clicks++
        const heading = await tab.run(() => document.querySelector("h2").textContent)
        if (heading != title) report(`Season ${seasons + 1}, ${milliseconds} ms in: ${name} led to "${heading}", not "${title}"`)
      }
    }
  }

  console.log(`${clicks} clicks`)
  if (clicks < 40) report("Too few of the askers were clicked")
})
