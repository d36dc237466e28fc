#!/usr/bin/env node
// A page test can't see the cursor, or drag with the right button.
import { deepEqual, equal } from "node:assert/strict"
import { test } from "./lib/chromium.mjs"

async function cursorsAt(tab, places) {
  const cursors = []
  for (const [x, y] of places) {
    await tab.moveTo(await tab.pixelOf(x, y))
    cursors.push(await tab.run(() => getComputedStyle(document.querySelector("#plan")).cursor))
  }

  return cursors
}

await test("the cursor shows what a press would do", async start => {
  const tab = await start().open("/")
  await tab.openMound(9)
  await tab.drag(600, 900, 800, 900)

  // These are the wall, bare ground, a boulder, a hill's knob and the sky.
  const places = [[700, 900], [1200, 600], [310, 1150], [450, 255], [1000, 40]]
  deepEqual(await cursorsAt(tab, places), ["move", "crosshair", "crosshair", "ew-resize", "ew-resize"])
  await tab.click("[role=switch]")
  deepEqual(await cursorsAt(tab, places), ["default", "default", "move", "ns-resize", "ew-resize"])

  // The boulder has a knob once it's selected.
  await tab.drag(310, 1150, 310, 1150)
  deepEqual(await cursorsAt(tab, [[440, 1150]]), ["ew-resize"])
})

await test("a drag with the right button builds nothing, and doesn't turn the year", async start => {
  const tab = await start().open("/")
  const { x, y, width, height } = await tab.box("#ring")
  const ground = [await tab.pixelOf(200, 900), await tab.pixelOf(500, 900)]
  const sky = [await tab.pixelOf(1200, 200), await tab.pixelOf(925, 200)]
  const ring = [{ x: x + width * 0.9, y: y + height / 2 }, { x: x + width / 2, y: y + height * 0.9 }]
  const look = async () => [await tab.text("#stone strong"), await tab.text("#day")]
  for (const [from, to] of [ground, sky, ring]) {
    await tab.dragPixels(from, to, "right")
    deepEqual(await look(), ["6.0 m", "Midwinter"])
  }

  equal(await tab.count("[aria-label=Undo]:disabled"), 1)

  // The left button does both, in the same places.
  for (const [[from, to], day] of [[ground, "Midwinter"], [sky, "Spring Equinox"], [ring, "Midsummer"]]) {
    await tab.dragPixels(from, to)
    deepEqual(await look(), ["2.7 m", day])
  }
})
