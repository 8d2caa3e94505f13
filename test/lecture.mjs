#!/usr/bin/env node
// Takes a lecture hall through a course on the built server. Everyone signs up from one address, as
// they do behind a school's router, and everyone answers at once.
import assert from "node:assert/strict"
import { spawn } from "node:child_process"
import { randomUUID } from "node:crypto"
import { mkdtempSync, rmSync } from "node:fs"
import { tmpdir } from "node:os"
import { join } from "node:path"
import { setTimeout as sleep } from "node:timers/promises"

const studentCount = 151
const questionCount = 20

const data = mkdtempSync(join(tmpdir(), "lecture-"))
const env = { ...process.env, DATA: data, SMTP: "log" }
const server = spawn(process.env.PROGRAM, { env, timeout: 300_000 })
let log = ""
for (const output of [server.stdout, server.stderr]) output.on("data", text => (log += text))

async function findInLog(pattern) {
  for (let tries = 0; tries < 600; tries++) {
    const found = log.match(pattern)
    if (found) return found
    await sleep(50)
  }
  throw new Error(`the server never logged ${pattern}\n${log.slice(-1500)}`)
}

async function call(person, name, args) {
  const reply = await fetch(`http://127.0.0.1:${process.env.PORT}/_calls/${name}`, {
    method: "POST",
    headers: { "content-type": "application/json", "idempotency-key": randomUUID(), ...person.headers },
    body: JSON.stringify(args),
  })
  const body = await reply.text()
  assert.ok(reply.ok, `${name} gave ${person.name} ${reply.status}: ${body}`)
  const cookies = reply.headers.getSetCookie().map(cookie => cookie.split(";")[0])
  if (cookies.length > 0) person.headers = { cookie: cookies.join("; ") }
  return body ? JSON.parse(body) : null
}

async function signUp(name) {
  const person = { name }
  const details = { name, email: `${name}@example.com`, password: "a-password" }
  await call(person, "account/join", { ...details, code: null })
  const [, code] = await findInLog(new RegExp(`to "${details.email}"[^]*?mail: +(\\w+-\\w+-\\w+)\\n`))
  await call(person, "account/join", { ...details, code })
  return person
}

async function playQuestion(teacher, students, class_id) {
  const options = [
    { text: "Right", is_correct: true, misunderstanding: "" },
    { text: "Wrong", is_correct: false, misunderstanding: "Stubborn" },
    { text: "Also wrong", is_correct: false, misunderstanding: "Fleeting" },
  ]
  const wording = { prompt: "Which?", options, explanation: "" }
  const id = await call(teacher, "drafts/add", { class_id, wording })
  const answerAll = (round, choose) =>
    Promise.all(students.map((it, i) => call(it, "answering/answer", { id, round, choice: choose(i) })))

  await call(teacher, "rounds/ask", { id })
  await answerAll("first", i => i % 3)
  await call(teacher, "rounds/close_first", { id })
  await answerAll("second", i => (i % 3 === 1 ? 1 : 0))
  await call(teacher, "rounds/close_second", { id })
  return id
}

async function timed(person, name, args) {
  const start = performance.now()
  const result = await call(person, name, args)
  console.log(`${name} took ${Math.round(performance.now() - start)} ms`)
  return result
}

try {
  await findInLog(/ready/)
  const teacher = await signUp("teacher")
  const class_id = await call(teacher, "classes/start", { name: "Physics" })
  const { code } = await call(teacher, "classes/taught", { class_id })
  const students = []
  for (let i = 0; i < studentCount; i++) students.push(await signUp(`student${i}`))
  await Promise.all(students.map(student => call(student, "roster/join", { code })))

  let id
  for (let i = 0; i < questionCount; i++) id = await playQuestion(teacher, students, class_id)

  const { question, groups } = await timed(teacher, "progress/one", { id })
  assert.deepEqual(question.outcome.tally.moves, [[51, 0, 0], [0, 50, 0], [50, 0, 0]])
  const grouped = groups.flatMap(group => group.members.map(member => member.name))
  assert.deepEqual(grouped.sort(), students.map(student => student.name).sort())
  assert.ok(groups.every(({ members }) => members.some(it => it.first !== members[0].first)))

  const report = await timed(teacher, "misunderstandings/report", { class_id })
  assert.deepEqual(
    report.map(it => [it.name, it.status, it.holders.length]),
    [["Stubborn", "persists", 50], ["Fleeting", "cleared", 0]],
  )
  assert.equal((await timed(students[0], "answering/earlier", { class_id })).length, questionCount)
} finally {
  server.on("exit", () => rmSync(data, { recursive: true }))
  server.kill()
}
