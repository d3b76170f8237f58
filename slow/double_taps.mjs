#!/usr/bin/env node
// Double taps with the processor really slowed. This takes minutes, so the gate leaves it out. To
// run it: stet build && slow/double_taps.mjs
import { setTimeout as sleep } from "node:timers/promises"
import { expectTones, withPhone } from "../test/chromium.mjs"

// The tones of these pairs, each heard `shift` pairs on, or silent if that's null.
function tones(first, last, shift) {
  const pairs = Array.from({ length: last - first + 1 }, (_, i) => first + i)
  return pairs.flatMap(pair => ["tip", "ring"].map(side => ({
    tone: [{ pair, side }, shift === null ? "silent" : { heard: { pair: pair + shift, side } }],
  })))
}

const longRun = [tones(1, 500, 1), tones(501, 501, null), tones(526, 551, 0), tones(576, 576, 0)].flat()

// Taps "Same colors" twice, `gap` milliseconds apart, so many times. Returns the tones logged.
async function tapTwice(phone, gap, times) {
  const before = await phone.wiresTested()
  for (let i = 0; i < times; i++) {
    const tap = await phone.button("Same colors")
    const start = Date.now()
    await Promise.all([tap(start), sleep(gap).then(() => tap(start + gap))])
    await sleep(2000)
  }

  return await phone.wiresTested() - before
}

await withPhone(900_000, async phone => {
  for (const [pairCount, log] of [[50, []], [600, longRun]]) {
    await phone.openCable(pairCount, log)
    await phone.slowDown(10)
    expectTones(`20 double taps on ${pairCount} pairs, slowed`, await tapTwice(phone, 200, 20), 20)
    await phone.slowDown(1)
    expectTones(`two taps 500 ms apart on ${pairCount} pairs`, await tapTwice(phone, 500, 1), 2)
  }
})
