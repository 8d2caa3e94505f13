// Starts the built server on a folder of its own, and calls it as a page would.
import assert from "node:assert/strict"
import { spawn } from "node:child_process"
import { randomUUID } from "node:crypto"
import { mkdtempSync, rmSync } from "node:fs"
import { tmpdir } from "node:os"
import { join } from "node:path"
import { setTimeout as sleep } from "node:timers/promises"

const data = mkdtempSync(join(tmpdir(), "lecture-"))
const env = { ...process.env, DATA: data, SMTP: "log" }
const server = spawn(process.env.PROGRAM, { env, timeout: 300_000 })
let log = ""
for (const output of [server.stdout, server.stderr]) output.on("data", text => (log += text))

async function findInLog(pattern) {
  for (let tries = 0; tries < 600; tries++) {
    const found = log.match(pattern)
    if (found) return found
    await sleep(50)
  }
  throw new Error(`the server never logged ${pattern}\n${log.slice(-1500)}`)
}

// Unlike `call`, this returns a refusal.
export async function post(person, name, args) {
  const reply = await fetch(`http://127.0.0.1:${process.env.PORT}/_calls/${name}`, {
    method: "POST",
    headers: { "content-type": "application/json", "idempotency-key": randomUUID(), ...person.headers },
    body: JSON.stringify(args),
  })
  const body = await reply.text()
  const cookies = reply.headers.getSetCookie().map(cookie => cookie.split(";")[0])
  if (cookies.length > 0) person.headers = { cookie: cookies.join("; ") }
  return { ok: reply.ok, status: reply.status, body }
}

export async function call(person, name, args) {
  const { ok, status, body } = await post(person, name, args)
  assert.ok(ok, `${name} gave ${person.name} ${status}: ${body}`)
  return body ? JSON.parse(body) : null
}

export async function signUp(name) {
  const person = { name }
  const details = { name, email: `${name}@example.com`, password: "a-password" }
  await call(person, "account/join", { ...details, code: null })
  const [, code] = await findInLog(new RegExp(`to "${details.email}"[^]*?mail: +(\\w+-\\w+-\\w+)\\n`))
  await call(person, "account/join", { ...details, code })
  return person
}

export const ready = () => findInLog(/ready/)

export function stop() {
  server.on("exit", () => rmSync(data, { recursive: true }))
  server.kill()
}
