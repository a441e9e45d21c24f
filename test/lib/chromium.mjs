// Opens the built site in Chromium, for what a page test can't do: set the browser's font size, or
// click the middle button.
import { spawn } from 'node:child_process'
import { once } from 'node:events'
import fs from 'node:fs'
import http from 'node:http'
import os from 'node:os'
import path from 'node:path'

const types = { '.html': 'text/html', '.js': 'text/javascript', '.wasm': 'application/wasm' }

// This is the switch that Stet's page tests go by, for a machine where Chromium can't have its sandbox.
const sandbox = process.env.STET_NO_BROWSER_SANDBOX === '1' ? ['--no-sandbox'] : []

function serve(request, response) {
  const file = path.join(process.env.SITE, request.url === '/' ? 'index.html' : request.url)
  if (!fs.existsSync(file)) return response.writeHead(404).end()
  response.writeHead(200, { 'content-type': types[path.extname(file)] ?? 'text/plain' })
  response.end(fs.readFileSync(file))
}

// Returns a function that sends a command of the DevTools protocol, and waits for its answer.
function connect(browser) {
  const waiting = new Map()
  let unread = '', lastId = 0
  browser.stdio[4].setEncoding('utf8').on('data', text => {
    const messages = (unread + text).split('\0')
    unread = messages.pop()
    for (const message of messages.map(JSON.parse)) waiting.get(message.id)?.(message)
  })

  return (method, params, sessionId) => new Promise((resolve, reject) => {
    waiting.set(++lastId, ({ result, error }) => error ? reject(Error(error.message)) : resolve(result))
    browser.stdio[3].write(JSON.stringify({ id: lastId, method, params, sessionId }) + '\0')
  })
}

class Tab {
  constructor(send) { this.send = send }

  // Runs a function in the page, and then lets the page draw.
  async run(work, ...values) {
    const { result, exceptionDetails } = await this.send('Runtime.evaluate', {
      expression: `(async () => {
        const answer = await (${work})(...${JSON.stringify(values)})
        for (let frame = 0; frame < 2; frame++) await new Promise(requestAnimationFrame)
        return answer
      })()`,
      awaitPromise: true,
      returnByValue: true,
    })
    if (exceptionDetails) throw Error(exceptionDetails.exception.description)
    return result.value
  }

  async set(width, height, fontSize) {
    await this.send('Page.setFontSizes', { fontSizes: { standard: fontSize } })
    await this.send('Emulation.setDeviceMetricsOverride', { width, height, deviceScaleFactor: 1, mobile: this.isTouch })
    await this.run(() => {})
  }

  texts(selector) {
    return this.run(selector => [...document.querySelectorAll(selector)].map(match => match.textContent), selector)
  }

  click(label) {
    return this.run(label => [...document.querySelectorAll('button')]
      .find(button => (button.ariaLabel ?? button.textContent) === label).click(), label)
  }

  type(label, value) {
    return this.run((label, value) => {
      const field = document.querySelector(`[aria-label="${label}"]`)
      field.value = value
      for (const name of ['input', 'change']) field.dispatchEvent(new Event(name, { bubbles: true }))
    }, label, value)
  }

  // `button` is 'left', 'middle' or 'right', and the point is in pixels from the window's corner.
  async clickAt(x, y, button) {
    for (const type of ['mousePressed', 'mouseReleased']) {
      await this.send('Input.dispatchMouseEvent', { type, x, y, button, clickCount: 1 })
    }
    await this.run(() => {})
  }

  // Drags a slider with the mouse, between two shares of its width.
  async drag(label, from, to) {
    const box = await this.run(label => {
      const slider = document.querySelector(`[aria-label="${label}"]`)
      slider.scrollIntoView({ block: 'center' })
      return slider.getBoundingClientRect().toJSON()
    }, label)
    for (const [type, share] of [['mousePressed', from], ['mouseMoved', to], ['mouseReleased', to]]) {
      const [x, y] = [box.x + box.width * share, box.y + box.height / 2]
      await this.send('Input.dispatchMouseEvent', { type, x, y, button: 'left', clickCount: 1 })
    }
  }
}

// Calls `work` with a function that begins a new visit, paused and with Pele selected.
export async function withChromium(work) {
  const server = http.createServer(serve).listen(0, '127.0.0.1')
  await once(server, 'listening')
  const profile = fs.mkdtempSync(path.join(os.tmpdir(), 'io-'))
  const browser = spawn(
    process.env.CHROME_PATH ?? process.env.CHROME ?? 'chromium',
    ['--headless', '--remote-debugging-pipe', `--user-data-dir=${profile}`, ...sandbox],
    { stdio: ['ignore', 'ignore', 'ignore', 'pipe', 'pipe'], timeout: 600_000 },
  )
  const [send, ended] = [connect(browser), once(browser, 'exit')]
  let shown

  async function visit(isTouch) {
    if (shown) await send('Target.closeTarget', shown)
    shown = await send('Target.createTarget', { url: 'about:blank' })
    const { sessionId } = await send('Target.attachToTarget', { ...shown, flatten: true })
    const tab = Object.assign(new Tab((method, params) => send(method, params, sessionId)), { isTouch })
    await tab.send('Emulation.setTouchEmulationEnabled', { enabled: isTouch })
    await tab.send('Page.navigate', { url: `http://127.0.0.1:${server.address().port}/` })
    while ((await tab.texts('option')).length < 4) {}
    await tab.click('Pause')
    await tab.type('Vent', '1')
    return tab
  }

  try {
    await work(visit)
  } finally {
    send('Browser.close')
    await ended
    server.close()
    fs.rmSync(profile, { recursive: true, force: true, maxRetries: 5 })
  }
}
