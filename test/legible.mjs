#!/usr/bin/env node
// At every font size from 16 to 24, on laptops and phones, all the page's words are whole and apart,
// every slider has a track, and nothing scrolls sideways.
import assert from 'node:assert/strict'
import { withChromium } from './lib/chromium.mjs'

const laptops = [[1280, 800], [1024, 600], [1920, 1080]]
const phones = [[390, 844], [360, 640], [320, 568], [430, 932], [844, 390], [768, 1024]]

// This runs in the page, and lists all that's wrong with it.
function faults() {
  const found = []
  const top = document.querySelector('dialog[open]') ?? document.body
  const all = selector => [...top.querySelectorAll(selector)].filter(match => match.checkVisibility())
  const nameOf = element => element.ariaLabel ?? element.textContent.slice(0, 20)

  // Names on the map move with their vents, and the warning about WebGPU has no picture to cover.
  const words = []
  const walker = document.createTreeWalker(top, NodeFilter.SHOW_TEXT)
  while (walker.nextNode()) {
    const { data: text, parentElement: holder } = walker.currentNode
    if (!text.trim() || !holder.checkVisibility() || holder.closest('svg, select, .alert, .sr-only')) continue
    const range = new Range()
    range.selectNode(walker.currentNode)
    for (const box of range.getClientRects()) words.push({ text, holder, box })
  }

  // What sticks to an edge is meant to cover what scrolls behind it.
  const layerOf = ({ holder }) => holder.closest('aside > label, footer, aside, .picture')
  const blockOf = ({ holder }) => holder.closest('.gauge > span, hgroup p') ?? holder
  for (const [at, word] of words.entries()) {
    const frame = word.holder.closest('button, th, td, aside, .picture, dialog, main').getBoundingClientRect()
    if (word.box.left < frame.left - 0.5 || word.box.right > frame.right + 0.5) found.push(`"${word.text}" is cut`)
    for (const other of words.slice(0, at)) {
      const across = Math.max(word.box.left - other.box.right, other.box.left - word.box.right)
      const down = Math.min(word.box.bottom, other.box.bottom) - Math.max(word.box.top, other.box.top)
      const isOneLine = down > Math.min(word.box.height, other.box.height) / 3
      if (isOneLine && across < 4 && layerOf(word) === layerOf(other) && blockOf(word) !== blockOf(other)) {
        found.push(`"${word.text}" touches "${other.text}"`)
      }
    }
  }

  for (const box of [document.documentElement, top, ...all('*')]) {
    const scrolls = box === document.documentElement || getComputedStyle(box).overflowX === 'auto'
    if (scrolls && box.scrollWidth > box.clientWidth) found.push(`${nameOf(box)} scrolls sideways`)
  }

  // A thumb is one rem wide.
  const rem = parseFloat(getComputedStyle(document.documentElement).fontSize)
  for (const slider of all('[type=range]')) {
    if (slider.clientWidth - rem < 80) found.push(`${nameOf(slider)} has too short a track`)
  }

  const pen = new OffscreenCanvas(1, 1).getContext('2d')
  for (const chooser of all('select')) {
    const style = getComputedStyle(chooser)
    const room = chooser.clientWidth - parseFloat(style.paddingLeft) - parseFloat(style.paddingRight)
    pen.font = `${style.fontWeight} ${style.fontSize} ${style.fontFamily}`
    for (const { text } of chooser.options) {
      if (pen.measureText(text).width > room) found.push(`"${text}" is cut`)
    }
  }

  return found
}

// A long visit has longer names and figures than a new one, so they're written in.
function lengthen() {
  for (const [selector, text] of [
    ['td.numeric', '200,000'], ['.gauge b', '13,300'], ['.eruption', '12. Prometheus 2'], ['.grains', '8,888'],
    ['.after', 'after 1:20:00'], ['.moment', '1:20:00'], ['.banner span', 'Looking back at 1:20:00'],
  ]) {
    for (const match of document.querySelectorAll(selector)) match.replaceChildren(text)
  }
}

const screens = {
  'a selected vent': () => {},
  'a stop': tab => tab.type('Look back', '45'),
  'a long visit': tab => tab.run(lengthen),
  'About': tab => tab.click('About'),
  'the question': async tab => { await tab.click('Back to Io'); await tab.click('Start again') },
}

const found = []
await withChromium(async visit => {
  for (const [isTouch, windows] of [[false, laptops], [true, phones]]) {
    const tab = await visit(isTouch)
    for (const [screen, reach] of Object.entries(screens)) {
      await reach(tab)
      for (const [width, height] of windows) {
        for (let fontSize = 16; fontSize <= 24; fontSize++) {
          await tab.set(width, height, fontSize)
          const seen = new Set(await tab.run(faults))
          if (seen.size > 0) found.push(`${screen}, ${width} by ${height}, at ${fontSize}: ${[...seen].join(', ')}`)
        }
      }
    }
  }
})

assert.equal(found.length, 0, `${found.length} layouts have faults:\n${found.join('\n')}`)
