#!/usr/bin/env node
// Anyone can sign up and start a class. This checks, on the built server, that such a person can't
// fill its memory with a few requests, or hold up someone else's lesson with any one of them.
import assert from "node:assert/strict"
import { setTimeout as sleep } from "node:timers/promises"
import { call, post, ready, signUp, stop } from "./server.mjs"

// The longest that a student's answer may be kept waiting, in milliseconds.
const patience = 2_500

// Opens a question in a class of its own, and returns a function that answers it.
async function startLesson() {
  const [teacher, student] = [await signUp("teacher"), await signUp("student")]
  const class_id = await call(teacher, "classes/start", { name: "Physics" })
  const { code } = await call(teacher, "classes/taught", { class_id })
  await call(student, "roster/join", { code })
  await call(teacher, "planning/add_samples", { class_id })
  const [{ id }] = await call(teacher, "drafts/list", { class_id })
  await call(teacher, "rounds/ask", { id })
  return () => call(student, "answering/answer", { id, round: "first", choice: 0 })
}

// Every text is as long as it may be, and each misunderstanding differs only at its end.
function largestQuestion(number) {
  const text = (length, end = "") => "𐐀".repeat(length - end.length) + end
  const options = [0, 1, 2, 3, 4, 5].map(i => ({
    text: text(200, `${i}`),
    is_correct: i === 0,
    misunderstanding: text(120, `${number}-${i}`),
  }))
  return { prompt: text(1_000), options, explanation: text(2_000) }
}

try {
  await ready()
  const [answer, greedy] = [await startLesson(), await signUp("greedy")]

  async function besideLesson(name, args) {
    const reply = post(greedy, name, args)
    do {
      const start = performance.now()
      await answer()
      const waited = Math.round(performance.now() - start)
      assert.ok(waited < patience, `${name} kept another class's student waiting for ${waited} ms`)
    } while (!(await Promise.race([reply, sleep(20)])))
    return reply
  }

  const class_id = await call(greedy, "classes/start", { name: "Everything" })
  await call(greedy, "planning/add_samples", { class_id })
  for (let copies = 0; copies < 11; copies++) {
    await besideLesson("planning/copy_class", { class_id, source_id: class_id })
  }

  async function accepted(name, args) {
    const { ok, body } = await besideLesson(name, args)
    assert.ok(ok, `${name} was refused: ${body}`)
    return JSON.parse(body)
  }

  // Five questions a day for a school year have to fit in one class.
  const full = { class_id: await accepted("classes/start", { name: "Full" }) }
  let id
  for (let number = 0; number < 1_000; number++) {
    id = await call(greedy, "drafts/add", { ...full, wording: largestQuestion(number) })
  }

  const old_name = largestQuestion(0).options[1].misunderstanding
  await accepted("misunderstandings/rename", { ...full, old_name, name: "Other" })
  await accepted("planning/move", { id, before: null })
  await accepted("rounds/ask", { id })
  await accepted("deleting/take_back", { id })
  for (const query of ["drafts/list", "misunderstandings/report", "roster/list", "projector/slide"]) {
    await accepted(query, full)
  }

  // A repeat fits once a draft has made room for it, and a second doesn't.
  const [first, spare] = await call(greedy, "drafts/list", full)
  const pupil = await signUp("pupil")
  await call(pupil, "roster/join", { code: (await call(greedy, "classes/taught", full)).code })
  async function finish(id) {
    await call(pupil, "answering/answer", { id, round: "first", choice: 0 })
    await call(greedy, "rounds/close_first", { id })
    await call(greedy, "rounds/close_second", { id })
  }
  await call(greedy, "rounds/ask", { id: first.id })
  await finish(first.id)
  await accepted("deleting/delete_question", { seen: { id: spare.id, prompt: spare.prompt, stage: "draft" } })
  await finish(await accepted("rounds/ask_again", { id: first.id }))
  assert.equal((await besideLesson("rounds/ask_again", { id: first.id })).status, 409)

  // Each copy takes about 19 MB. A teacher needs a few, and mustn't be able to go on for ever.
  let copies = 0
  for (; copies < 12; copies++) {
    const class_id = await accepted("classes/start", { name: "Copy" })
    const reply = await besideLesson("planning/copy_class", { class_id, source_id: full.class_id })
    if (reply.ok) continue
    assert.equal(reply.status, 409, reply.body)
    break
  }
  assert.ok(6 <= copies && copies < 12, `it took ${copies} copies of a full class`)
} finally {
  stop()
}
