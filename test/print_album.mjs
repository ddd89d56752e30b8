#!/usr/bin/env node
// Prints the built page's album to PDF. A page test has the print styles, but no sheets of paper.
import assert from 'node:assert/strict'
import { spawn, spawnSync } from 'node:child_process'
import { once } from 'node:events'
import fs from 'node:fs'
import http from 'node:http'
import os from 'node:os'
import path from 'node:path'
import zlib from 'node:zlib'

const chromium = process.env.CHROME_PATH ?? process.env.CHROME ?? 'chromium'
if (spawnSync(chromium, ['--version']).error) {
  fs.writeFileSync(process.env.SKIP_FILE, 'There is no Chromium.')
  process.exit(0)
}

const server = http.createServer((request, response) => {
  const file = path.join(process.env.SITE, request.url === '/' ? 'index.html' : request.url)
  response.setHeader('content-type', file.endsWith('.js') ? 'text/javascript' : 'text/html')
  response.end(fs.existsSync(file) ? fs.readFileSync(file) : '')
}).listen(0, '127.0.0.1')

const profile = fs.mkdtempSync(path.join(os.tmpdir(), 'album-'))
const browser = spawn(
  chromium,
  ['--headless', '--no-sandbox', '--remote-debugging-pipe', `--user-data-dir=${profile}`],
  { stdio: ['ignore', 'ignore', 'ignore', 'pipe', 'pipe'], timeout: 600_000 },
)

const waiting = []
let unread = '', sessionId
browser.stdio[4].on('data', data => {
  const messages = (unread + data).split('\0')
  unread = messages.pop()
  for (const message of messages.map(text => JSON.parse(text))) waiting[message.id]?.(message)
})

async function send(method, params) {
  const { result, error } = await new Promise(resolve => {
    const id = waiting.push(resolve) - 1
    browser.stdio[3].write(JSON.stringify({ id, method, params, sessionId }) + '\0')
  })
  assert.ifError(error ?? result.exceptionDetails)
  return result
}

async function run(expression) {
  return (await send('Runtime.evaluate', { expression, returnByValue: true })).result.value
}

async function waitFor(expression) {
  while (!await run(expression)) await new Promise(resolve => setTimeout(resolve, 100))
}

async function visit() {
  await run('window.isOld = true')
  await send('Page.navigate', { url: `http://127.0.0.1:${server.address().port}/` })
  await waitFor(`!window.isOld && !!document.querySelector('.person')`)
}

// Opens the album of the first class at this size, with some of it married from 25 to 80.
async function openAlbum(size, marriages, hasLongNames) {
  await visit()
  await run('localStorage.clear()')
  await visit()
  await run(`for (const size of [5, ${size}]) {
    const slider = document.querySelector('[aria-label="Class size"]')
    slider.value = size
    slider.dispatchEvent(new Event('input', { bubbles: true }))
  }`)
  const book = JSON.parse(await run('localStorage.yearbook'))
  if (hasLongNames) {
    for (const pupil of book.class.pupils) pupil.name = `${pupil.id}`.padEnd(32, ' Mmm')
  }

  const ids = book.class.pupils.map(pupil => pupil.id)
  book.class.ties = Array.from({ length: marriages }, (_, at) => (
    { kind: 'married', first: ids[2 * at], second: ids[2 * at + 1], from: 25, to: 80 }
  ))
  await run(`localStorage.yearbook = ${JSON.stringify(JSON.stringify(book))}`)
  await visit()
  await run(`document.querySelector('[role=tab]:last-of-type').click()`)
  await waitFor(`document.querySelectorAll('.album .person').length === ${9 * size}`)
  assert.equal(await run(`document.querySelectorAll('.news li').length`), marriages)
}

// Returns how many sheets are printed, and how many letters. A line that's cut in two is on both.
async function print(paperWidth, paperHeight) {
  const { data } = await send('Page.printToPDF', { landscape: true, paperWidth, paperHeight })
  const pdf = Buffer.from(data, 'base64').toString('latin1')
  let letters = 0
  for (const [, packed] of pdf.matchAll(/FlateDecode[^>]*>> stream\n(.*?)\nendstream/gs)) {
    const drawing = zlib.inflateSync(Buffer.from(packed, 'latin1')).toString('latin1')
    for (const [, glyphs] of drawing.matchAll(/<([0-9A-F]+)> Tj/g)) letters += glyphs.length / 4
  }
  return { sheets: pdf.match(/\/Type \/Page\b/g).length, letters }
}

try {
  const { targetId } = await send('Target.createTarget', { url: 'about:blank' })
  sessionId = (await send('Target.attachToTarget', { targetId, flatten: true })).sessionId
  for (const [size, marriages, hasLongNames, sheets] of [
    [24, 4, false, 9],
    [40, 12, false, 9],
    [40, 20, false, 10],
    [40, 12, true, 10],
  ]) {
    await openAlbum(size, marriages, hasLongNames)
    const roomy = await print(20, 30)
    assert(roomy.sheets === 9 && roomy.letters > 9 * size * 8)
    for (const [paper, width, height] of [['A4', 8.27, 11.69], ['Letter', 8.5, 11]]) {
      const printed = await print(width, height)
      console.log(`${size} pupils and ${marriages} marriages, on ${paper}:`, printed)
      assert.deepEqual(printed, { sheets, letters: roomy.letters })
    }
  }
} finally {
  browser.kill()
  await once(browser, 'exit')
  server.close()
  await fs.promises.rm(profile, { recursive: true, force: true, maxRetries: 10 })
}
