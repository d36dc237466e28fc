#!/usr/bin/env node
// A scroll bar that comes or goes moves the whole page sideways, which a page test's never do.
import { deepEqual, equal } from "node:assert/strict"
import { test } from "./lib/chromium.mjs"

async function openSolved(start) {
  const tab = await start().open("/")
  await tab.openMound(8)
  await tab.buildHints(5)
  return tab
}

await test("a click only selects a wall, and a drag moves it just as far as the mouse", async start => {
  const tab = await openSolved(start)
  const look = async () => [await tab.box("#plan"), await tab.text(".verdict strong"), await tab.count(".chalked")]
  const thirdWall = async () => (await tab.savedWalls("three-sisters"))[2]
  for (let height = 698; height <= 708; height++) {
    await tab.resize(1366, height)
    const [plan, { x, y }] = [await tab.box("#plan"), await tab.pixelOf(747, 662)]
    await tab.moveTo({ x, y })
    for (const step of [() => tab.down(), () => tab.moveTo({ x: x + 1, y }), () => tab.up()]) {
      await step()
      deepEqual(await look(), [plan, "The passage is true.", 0])
    }

    equal(await tab.text("#grip"), "Wall 3")
    deepEqual(await thirdWall(), [670, 660, 825, 665])
    await tab.drag(747, 662, 697, 662)
    deepEqual(await thirdWall(), [620, 660, 775, 665])
    await tab.undo()
  }
})

// Each is a way to make the page taller or shorter, or to scroll it, while the button is down. It
// gives where to press, and what to do then.
const gestures = {
  "spoiling the passage": async tab => [await tab.pixelOf(747, 662), async () => tab.moveTo(await tab.pixelOf(400, 662))],
  "mending it": async tab => {
    await tab.drag(747, 662, 400, 662)
    return [await tab.pixelOf(400, 662), () => tab.undo()]
  },
  "moving the sun": async tab => [await tab.pixelOf(1700, 300), async () => {
    for (let x = 1700; x > 600; x -= 100) await tab.moveTo(await tab.pixelOf(x, 300))
  }],
  "turning the ring": async tab => {
    const { x, y, width, height } = await tab.box("#ring")
    return [{ x: x + width / 2, y: y + height * 0.6 }, async () => {
      for (let down = 0.3; down < 0.6; down += 0.03) await tab.moveTo({ x: x + width, y: y + height * down })
    }]
  },
  "turning the wheel": async tab => [await tab.pixelOf(747, 662), async () => {
    for (const distance of [100, -200]) await tab.turnWheel(distance)
  }],
  "pressing Page Up": async tab => [await tab.pixelOf(747, 662), async () => {
    await tab.press({ key: "PageUp", code: "PageUp", windowsVirtualKeyCode: 33 })
    for (let i = 0; i < 5; i++) await tab.moveTo(await tab.pixelOf(747, 662))
  }],
}

// The heights depend on the fonts, so this looks for the lowest at which the page has no scroll bar.
async function lowestFit(tab, width) {
  let [low, high] = [400, 2000]
  while (low < high) {
    const height = Math.floor((low + high) / 2)
    await tab.resize(width, height)
    if (await tab.run(() => document.documentElement.clientWidth < innerWidth)) low = height + 1
    else high = height
  }

  return low
}

for (const [name, prepare] of Object.entries(gestures)) {
  await test(`the plan stays put under the mouse while ${name}`, async start => {
    const tab = await openSolved(start)
    const solved = await tab.savedWalls("three-sisters")
    for (const width of [1366, 800]) {
      // The page just fits, just doesn't, or has been scrolled to its foot.
      const fit = await lowestFit(tab, width)
      for (const height of [fit, fit - 1, fit - 60]) {
        await tab.resize(width, height)
        await tab.run(() => scrollTo(0, 0))
        const [place, act] = await prepare(tab)
        const scrolled = await tab.run(() => (scrollTo(0, 9999), scrollY))
        await tab.moveTo({ ...place, y: place.y - scrolled })
        await tab.run(() => {
          const places = (window.places = new Set())
          const look = () => {
            places.add(JSON.stringify(document.querySelector("#plan").getBoundingClientRect()))
            if (window.places === places) requestAnimationFrame(look)
          }

          look()
        })

        await tab.down()
        await act()
        equal(await tab.run(() => places.size), 1, `it moved in a window of ${width} by ${height}`)
        await tab.up()
        if (name === "spoiling the passage") await tab.undo()
        deepEqual(await tab.savedWalls("three-sisters"), solved)
      }
    }
  })
}
