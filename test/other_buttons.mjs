#!/usr/bin/env node
// In the picture, a mouse's right and middle buttons open no vent, select none, and aren't work.
import assert from 'node:assert/strict'
import { withChromium } from './lib/chromium.mjs'

const [clearGround, pele] = [[120, 720], [315, 568]]

// A page has the browser ask before a reload by canceling this event.
const wouldAsk = () => !window.dispatchEvent(new Event('beforeunload', { cancelable: true }))

await withChromium(async visit => {
  const tab = await visit(false)
  await tab.set(1280, 800, 16)
  await tab.type('Vent', '')

  async function clickAndRead(spot, button) {
    await tab.clickAt(...spot, button)
    const [chosen] = await tab.texts('option:checked')
    return { chosen, vents: (await tab.texts('.vent')).length, asks: await tab.run(wouldAsk) }
  }

  for (const button of ['right', 'middle']) {
    for (const spot of [clearGround, pele]) {
      assert.deepEqual(await clickAndRead(spot, button), { chosen: 'The next vent', vents: 3, asks: false })
    }
  }

  // The left button does all three at the same spots.
  assert.deepEqual(await clickAndRead(pele, 'left'), { chosen: 'Pele · Erupting', vents: 3, asks: false })
  assert.deepEqual(await clickAndRead(clearGround, 'left'), { chosen: 'Loki · Erupting', vents: 4, asks: true })
})
