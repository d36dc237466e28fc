#!/usr/bin/env node
// What's left after the browser is killed, or its graphics crash.
import { deepEqual, equal } from "node:assert/strict"
import { createHash } from "node:crypto"
import { setTimeout as sleep } from "node:timers/promises"
import { expectSoon, test } from "./lib/chromium.mjs"

const olderLink = "/?walls=a600-900-800-900z"
const link = "/?walls=a602-901-799-903z"

async function killSoon(browser) {
  await sleep(2000)
  await browser.kill()
}

// Follows the older link and quits, and then follows the other and is killed.
async function followBothLinks(start) {
  let browser = start()
  await browser.open(olderLink)
  await browser.quit()
  browser = start()
  await browser.open(link)
  await killSoon(browser)
}

// The two puzzles only differ in their hint.
async function expectNewerPuzzle(tab) {
  equal(await tab.count("[role=tab]"), 10)
  await tab.buildHints(1)
  deepEqual(await tab.savedWalls("gift-602-901-799-903"), [[602, 901, 799, 903]])
}

await test("a link that's followed after a kill is remembered", async start => {
  let browser = start()
  await (await browser.open("/")).openMound(2)
  await killSoon(browser)

  browser = start()
  let tab = await browser.open(link)
  await sleep(2000)
  await tab.drag(600, 900, 800, 900)
  await browser.quit()

  tab = await start().open("/")
  equal(await tab.text(".story h2"), "A Friend's Passage")
  equal(await tab.text("#stone strong"), "0.6 m")
  equal(await tab.count("[role=tab]"), 10)
})

await test("a link that's followed just before a kill opens on the next visit", async start => {
  const browser = start()
  await browser.open(link)
  await killSoon(browser)
  const tab = await start().open("/")
  await expectSoon(() => tab.text(".story h2"), "A Friend's Passage")
  await expectNewerPuzzle(tab)
})

await test("it takes the place of an older friend's puzzle", async start => {
  await followBothLinks(start)
  const tab = await start().open("/")
  await sleep(2000)
  await expectNewerPuzzle(tab)
})

await test("a mound that's chosen first stays open, and the puzzle still comes to the row", async start => {
  await followBothLinks(start)
  const browser = start()
  const release = await browser.holdDatabases()
  const tab = await browser.open("/")
  await tab.openMound(3)
  await release()
  await sleep(2000)
  equal(await tab.text(".story h2"), "The Long Day")
  equal(await (await browser.open("/")).text(".story h2"), "The Long Day")
  await tab.send("Page.bringToFront")
  await tab.openMound(10)
  await expectNewerPuzzle(tab)
})

await test("the plan comes back as it was, each time that the graphics crash", async start => {
  const browser = start()
  const tab = await browser.open("/")
  await tab.drag(600, 900, 800, 900)
  const { x, y, width, height } = await tab.box("#plan")
  const picture = async () => {
    const { data } = await tab.send("Page.captureScreenshot", { clip: { x, y, width, height, scale: 1 } })
    return createHash("sha1").update(data).digest("hex")
  }

  await sleep(1000)
  const before = await picture()
  for (let i = 0; i < 2; i++) {
    await browser.send("Browser.crashGpuProcess")
    await sleep(2000)
    await expectSoon(picture, before)
  }

  await tab.click("[aria-label=Undo]")
  equal(await tab.text("#stone strong"), "6.0 m")
})
