#!/usr/bin/env node
// With a larger font set in the browser, the ledger can be read, the sliders can be used, and notices
// cover no control.
import assert from 'node:assert/strict'
import { withChromium } from './lib/chromium.mjs'

const ledgerFontSize = () => parseFloat(getComputedStyle(document.querySelector('.ledger td')).fontSize)

const overfull = () => [...document.querySelectorAll('html, aside, .data-table, th, td, .presets, .presets button')]
  .filter(box => box.scrollWidth > box.clientWidth)
  .map(box => box.textContent.slice(0, 20))

const underNotices = () => [...document.querySelectorAll('aside, button:not(.toast *, aside *)')]
  .filter(control => [...document.querySelectorAll('.toast')].some(notice => {
    const [a, b] = [notice.getBoundingClientRect(), control.getBoundingClientRect()]
    return a.left < b.right && b.left < a.right && a.top < b.bottom && b.top < a.bottom
  }))
  .map(control => control.textContent.slice(0, 20))

await withChromium(async visit => {
  for (const [width, height, isTouch] of [[1280, 800, false], [390, 844, true]]) {
    const tab = await visit(isTouch)
    await tab.set(width, height, 16)
    let smaller = await tab.run(ledgerFontSize)
    for (const fontSize of [20, 24]) {
      console.log(`${width} by ${height}, at ${fontSize}`)
      await tab.set(width, height, fontSize)
      assert.deepEqual(await tab.run(overfull), [])
      assert.deepEqual(await tab.texts('td:last-child'), ['200,000', '200,000', '200,000', '60,000'])

      const size = await tab.run(ledgerFontSize)
      assert.ok(size > smaller)
      smaller = size

      for (const [share, speed, slack] of [[0, 400, 0], [1, 1200, 0], [0.5, 800, 20]]) {
        await tab.drag('Speed', 0.7, share)
        const [reading] = await tab.texts('.reading')
        assert.ok(Math.abs(parseInt(reading) - speed) <= slack, reading)
      }
    }

    // The notices' timers are stopped, so that a slow machine sees all three too.
    await tab.run(() => { window.setTimeout = () => 0 })
    for (const vent of ['0', '1', '2']) {
      await tab.type('Vent', vent)
      await tab.click('Remove')
    }

    for (const stop of ['9999', '20']) {
      await tab.type('Look back', stop)
      for (const size of [[320, 200], [561, 200], [width, height]]) {
        await tab.set(...size, 24)
        assert.equal((await tab.texts('.toast')).length, 3)
        assert.deepEqual(await tab.run(underNotices), [])
      }
    }
  }
})
