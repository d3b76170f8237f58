#!/usr/bin/env node
// A slow device hands the page a tap long after it was made. Here that delay is fixed, so the
// outcome doesn't depend on this machine's speed. slow/double_taps.mjs slows the processor instead.
import { setTimeout as sleep } from "node:timers/promises"
import { expectTones, withPhone } from "./chromium.mjs"

async function keyOnButton(phone, key, text, code) {
  await phone.run(`document.querySelector("[aria-label='Same colors']").focus()`)
  return phone.key(key, { text, windowsVirtualKeyCode: code })
}

// Each way to log a tone. It gets the page ready, and returns a way to make the tap at a given time.
const controls = {
  "Same colors": phone => phone.button("Same colors"),
  "Silent": phone => phone.button("Silent"),
  "a stripe": async phone => {
    await (await phone.button("White"))(Date.now())
    return phone.button("Orange stripe")
  },
  "the key g": phone => phone.key("g"),
  "the key s": phone => phone.key("s"),
  "Enter on a button": phone => keyOnButton(phone, "Enter", "\r", 13),
  "Space on a button": phone => keyOnButton(phone, " ", " ", 32),
}

// The page gets each tap only once it's done with the one before, and then some. `secondAt` gives
// the time at which the second was made, from the time of the first.
async function tapTwice(phone, control, firstDelay, secondAt) {
  const first = await control(phone)
  const start = Date.now()
  await sleep(firstDelay)
  await first(start)
  await phone.settle()
  const second = await control(phone)
  await sleep(500)
  await second(secondAt(start))
}

await withPhone(600_000, async phone => {
  async function check(what, expected, steps) {
    await phone.open()
    await steps()
    expectTones(what, await phone.wiresTested(), expected)
  }

  for (const [name, control] of Object.entries(controls)) {
    await check(`${name}, twice in 340 ms`, 1, () => tapTwice(phone, control, 0, at => at + 340))
    await check(`${name}, again before the next wire is shown`, 1,
      () => tapTwice(phone, control, 600, at => at + 500))
    await check(`${name}, again once it's shown`, 2, () => tapTwice(phone, control, 0, Date.now))
  }

  await check("a tap that's made before Undo's wire is shown", 0, async () => {
    await phone.key("s")(Date.now())
    const undo = await phone.button("Undo")
    await sleep(1000)
    const start = Date.now()
    await undo(start - 100)
    await phone.settle()
    await phone.key("g")(start - 50)
  })

  // This one goes on tapping until it's pressed again. Its first tone holds the page up for longer
  // than the time between its taps, and the second press is handed over soon after that's drawn.
  await check("Tap for me, twice", 1, async () => {
    await (await phone.button("Practice"))(Date.now())
    const tap = await phone.button("Tap for me")
    await phone.run(`new MutationObserver((_, observer) => {
      observer.disconnect()
      for (const end = performance.now() + 700; performance.now() < end;);
      const pause = () => document.querySelector(".probe button").click()
      requestAnimationFrame(() => setTimeout(pause, 200))
    }).observe(document.querySelector(".callout"), { subtree: true, characterData: true, childList: true })`)

    await tap(Date.now())
    await sleep(2000)
  })
})
