#!/usr/bin/env node
// A scroll bar that comes or goes moves the whole page sideways, which a page test's never do.
import { deepEqual, equal } from "node:assert/strict"
import { test } from "./lib/chromium.mjs"

async function openSolved(start) {
  const tab = await start().open("/")
  await tab.openMound(8)
  await tab.buildHints(5)
  return tab
}

await test("a click only selects a wall, and a drag moves it just as far as the mouse", async start => {
  const tab = await openSolved(start)
  const look = async () => [await tab.box("#plan"), await tab.text(".verdict strong"), await tab.count(".chalked")]
  const thirdWall = async () => (await tab.savedWalls("three-sisters"))[2]
  for (let height = 698; height <= 708; height++) {
    await tab.resize(1366, height)
    const [plan, { x, y }] = [await tab.box("#plan"), await tab.pixelOf(747, 662)]
    await tab.moveTo({ x, y })
    for (const step of [() => tab.down(), () => tab.moveTo({ x: x + 1, y }), () => tab.up()]) {
      await step()
      deepEqual(await look(), [plan, "The passage is true.", 0])
    }

    equal(await tab.text("#grip"), "Wall 3")
    deepEqual(await thirdWall(), [670, 660, 825, 665])
    await tab.drag(747, 662, 697, 662)
    deepEqual(await thirdWall(), [620, 660, 775, 665])
    await tab.click("[aria-label=Undo]")
  }
})
