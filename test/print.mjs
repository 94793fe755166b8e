#!/usr/bin/env node
// Prints three prize cards from the built app in Chromium, and counts the sheets, which a scene
// can't do. The winner's card is the longest there can be. The PDFs are left in the current folder.
import assert from "node:assert/strict"
import { spawn, spawnSync } from "node:child_process"
import { randomUUID } from "node:crypto"
import { once } from "node:events"
import { writeFileSync } from "node:fs"
import { setTimeout as sleep } from "node:timers/promises"

const { PROGRAM, URL: site, SKIP_FILE, CHROME, CHROME_PATH } = process.env
const password = "a-long-password"
const papers = { a4: [8.27, 11.69], letter: [8.5, 11], a5: [5.83, 8.27], landscape: [11, 8.5] }

const chromium = [CHROME, CHROME_PATH, "chromium", "chromium-browser", "google-chrome"]
  .find(name => name && spawnSync(name, ["--version"]).status === 0)
if (!chromium) {
  writeFileSync(SKIP_FILE, "Chromium isn't installed")
  process.exit(0)
}

setTimeout(() => assert.fail("this took over three minutes"), 180_000).unref()

async function until(attempt) {
  for (;;) {
    const result = await attempt()
    if (result) return result
    await sleep(100)
  }
}

// ## The server

const server = spawn(PROGRAM, {
  env: { ...process.env, SMTP: "log", ADMIN_EMAIL: "admin@example.com", ADMIN_PASSWORD: password },
})
process.on("exit", () => server.kill())
let log = ""
for (const output of [server.stdout, server.stderr]) output.on("data", text => log += text)
await until(() => fetch(`${site}/healthz`).then(reply => reply.ok, () => false))

// Returns a function that calls an export, and keeps its session as `cookie`.
function newClient() {
  return async function call(path, body = {}) {
    const { cookie = "" } = call
    const reply = await fetch(`${site}/_calls/${path}`, {
      method: "POST",
      headers: { "content-type": "application/json", "idempotency-key": randomUUID(), cookie },
      body: JSON.stringify(body),
    })
    call.cookie = reply.headers.getSetCookie().map(line => line.split(";")[0]).join("; ") || cookie
    const text = await reply.text()
    assert(reply.ok, `${path}: ${text}`)
    return text && JSON.parse(text)
  }
}

async function joined(name, email) {
  const call = newClient()
  log = ""
  await call("account/join", { name, email, password, code: null })
  const [, code] = await until(() => log.match(/^mail: +(\w{4}-\w{4}-\w{4})\n/m))
  await call("account/join", { name, email, password, code })
  return call
}

const organizer = newClient()
await organizer("account/sign_in", { email: "admin@example.com", password })
const field = [
  [await joined("W".repeat(40), "ann@example.com"), 20_000, "W".repeat(40)],
  [await joined("Bob", "bob@example.com"), 1_200, ""],
  [await joined("Cy", "cy@example.com"), 900, "Domingo"],
]

// A weight that's been ruled on is final at closing, so this needn't wait a day.
const closing = new Date(Date.now() + 15_000)
await organizer("seasons/open", { details: { name: "W".repeat(60), closes_at: closing } })
for (const [grower, grams, variety] of field) {
  const id = { season: 1, grower_id: (await grower("account/me")).id, number: 1 }
  await grower("entries/enter", { season: 1 })
  const { rows } = await grower("board/latest")
  const seen = rows.find(row => row.grower_id === id.grower_id).stake
  await grower("entries/declare", { seen, variety })
  await organizer("weighing/weigh", { id, grams })
  await grower("protests/protest", { seen: { id, grams }, reason: "Look again" })
  await organizer("rulings/rule", { seen: { id, grams }, new_grams: null, reason: "It's right" })
}

// ## The browser

const flags = ["--headless", "--no-sandbox", "--remote-debugging-pipe", "--user-data-dir=profile"]
const browser = spawn(chromium, flags, { stdio: ["ignore", "ignore", "ignore", "pipe", "pipe"] })
process.on("exit", () => browser.kill())
const replies = new Map()
let unread = "", lastId = 0, sessionId
browser.stdio[4].setEncoding("utf8").on("data", text => {
  const messages = (unread + text).split("\0")
  unread = messages.pop()
  for (const message of messages.map(it => JSON.parse(it))) replies.set(message.id, message)
})

async function send(method, params = {}) {
  const id = ++lastId
  browser.stdio[3].write(JSON.stringify({ id, sessionId, method, params }) + "\0")
  const { result, error } = await until(() => replies.get(id))
  assert(!error, `${method}: ${error?.message}`)
  return result
}

const { targetId } = await send("Target.createTarget", { url: "about:blank" })
sessionId = (await send("Target.attachToTarget", { targetId, flatten: true })).sessionId
for (const pair of organizer.cookie.split("; ")) {
  const [name, value] = pair.split("=")
  await send("Network.setCookie", { name, value, url: site })
}

await sleep(closing - Date.now())
await send("Page.navigate", { url: `${site}/seasons/1/prizes` })
const expression = "document.querySelectorAll('.sheet').length === 3"
await until(async () => (await send("Runtime.evaluate", { expression })).result.value)

for (const [name, [paperWidth, paperHeight]] of Object.entries(papers)) {
  const { data } = await send("Page.printToPDF", { paperWidth, paperHeight, displayHeaderFooter: true })
  const pdf = Buffer.from(data, "base64")
  writeFileSync(`${name}.pdf`, pdf)
  assert.equal(pdf.toString("latin1").match(/\/Type \/Page\b/g).length, 3, `sheets of ${name}`)
}

// This folder can't be removed until both have stopped writing to it.
browser.stdio[3].write(JSON.stringify({ id: ++lastId, method: "Browser.close" }) + "\0")
server.kill()
await Promise.all([once(browser, "close"), once(server, "close")])
