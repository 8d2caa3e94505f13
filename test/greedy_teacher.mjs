#!/usr/bin/env node
// Anyone can sign up and start a class. This checks, on the built server, that such a person can't
// hold up someone else's lesson.
import assert from "node:assert/strict"
import { setTimeout as sleep } from "node:timers/promises"
import { call, post, ready, signUp, stop } from "./server.mjs"

// The longest that a student's answer may be kept waiting, in milliseconds.
const patience = 2_500

// Opens a question in a class of its own, and returns a function that answers it.
async function startLesson() {
  const [teacher, student] = [await signUp("teacher"), await signUp("student")]
  const class_id = await call(teacher, "classes/start", { name: "Physics" })
  const { code } = await call(teacher, "classes/taught", { class_id })
  await call(student, "roster/join", { code })
  await call(teacher, "planning/add_samples", { class_id })
  const [{ id }] = await call(teacher, "drafts/list", { class_id })
  await call(teacher, "rounds/ask", { id })
  return () => call(student, "answering/answer", { id, round: "first", choice: 0 })
}

try {
  await ready()
  const [answer, greedy] = [await startLesson(), await signUp("greedy")]

  async function besideLesson(name, args) {
    const reply = post(greedy, name, args)
    do {
      const start = performance.now()
      await answer()
      const waited = Math.round(performance.now() - start)
      assert.ok(waited < patience, `${name} kept another class's student waiting for ${waited} ms`)
    } while (!(await Promise.race([reply, sleep(20)])))
    return reply
  }

  const class_id = await call(greedy, "classes/start", { name: "Everything" })
  await call(greedy, "planning/add_samples", { class_id })
  for (let copies = 0; copies < 11; copies++) {
    await besideLesson("planning/copy_class", { class_id, source_id: class_id })
  }
} finally {
  stop()
}
