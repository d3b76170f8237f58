#!/usr/bin/env node
// A slow device hands the page a tap long after it was made. Here that delay is fixed, so the
// outcome doesn't depend on this machine's speed. slow/double_taps.mjs slows the processor instead.
import { setTimeout as sleep } from "node:timers/promises"
import { expectTones, withPhone } from "./chromium.mjs"

await withPhone(240_000, async phone => {
  await phone.open()
  const tap = await phone.button("Same colors")
  const start = Date.now()
  await tap(start)
  await sleep(700)
  await tap(start + 200)
  expectTones("a double tap whose second half arrives late", await phone.wiresTested(), 1)
})
