#!/usr/bin/env node
// Takes a lecture hall through a course on the built server. Everyone signs up from one address, as
// they do behind a school's router, and everyone answers at once. Every student's page is open
// throughout, as are the teacher's and the projector, and each step has to reach them all.
// The class has as many tables as it may, and every other question is argued at them.
// The last question is a repeat of the one before.
import assert from "node:assert/strict"
import { LivePage } from "./live_page.mjs"
import { call, ready, signUp, stop } from "./server.mjs"

const studentCount = 151
const questionCount = 20

// Six sit at each of the first 25 tables. The last student is alone at the last, so joins the first.
const tableCount = 100
const seatOf = i => (i < 150 ? Math.floor(i / 6) : tableCount - 1)
const poolOf = i => (i < 150 ? seatOf(i) : 0)
const tableName = position => `${position}`.padStart(3, "0") + "𐐀".repeat(37)

const pages = []

function openPage(person, queries) {
  pages.push(new LivePage(person, { "account/my_name": {}, ...queries }))
  return pages.at(-1)
}

// The longest that each step has taken, until every page showed it.
const slowest = {}

async function step(name, run) {
  const start = performance.now()
  await run()
  slowest[name] = Math.max(slowest[name] ?? 0, Math.round(performance.now() - start))
}

const firstChoice = i => i % 3
const secondChoice = i => (i % 3 === 1 ? 1 : 0)
const moves = [[51, 0, 0], [0, 50, 0], [50, 0, 0]]

const wording = {
  prompt: "Which?",
  options: [
    { text: "Right", is_correct: true, misunderstanding: "" },
    { text: "Wrong", is_correct: false, misunderstanding: "Stubborn" },
    { text: "Also wrong", is_correct: false, misunderstanding: "Fleeting" },
  ],
  explanation: "",
}

// Below, `hall` is the class with its people and their pages. A `question` has its `id`, its
// `number` and, if it's a repeat, the number that it's a `repeat_of`.

const everyone = (hall, act) => Promise.all(hall.students.map(act))
const seenBy = (student, check) => student.page.until("answering/latest", check)
const onWall = (hall, check) => hall.wall.until("projector/slide", slide => check(slide.question))

// Waits until every student's page and the projector show the question at this stage.
async function reachEveryone(hall, { id, repeat_of }, stage) {
  const check = shown => {
    assert.deepEqual([shown.id, shown.stage, shown.repeat_of], [id, stage, repeat_of])
    assert.deepEqual(shown.outcome?.tally.moves, stage === "closed" ? moves : undefined)
  }
  await Promise.all([onWall(hall, check), everyone(hall, student => seenBy(student, check))])
}

async function ask(hall, number) {
  const id = await call(hall.teacher, "drafts/add", { class_id: hall.class_id, wording })
  const question = { id, number }
  await step("asking", async () => {
    await call(hall.teacher, "rounds/ask", { id })
    await reachEveryone(hall, question, "first_round")
  })
  return question
}

async function askAgain(hall, earlier, number) {
  const id = await timed(hall.teacher, "rounds/ask_again", { id: earlier.id })
  const repeat = { id, number, repeat_of: earlier.number }
  await step("asking", () => reachEveryone(hall, repeat, "first_round"))
  return repeat
}

async function answerAll(hall, { id }, round, choose, totals) {
  await everyone(hall, async (student, i) => {
    await call(student, "answering/answer", { id, round, choice: choose(i) })
    await seenBy(student, shown => assert.deepEqual([shown[round], shown.outcome], [choose(i), undefined]))
  })
  await onWall(hall, shown => assert.deepEqual([shown.answered, shown.awaited], [studentCount, 0]))
  await hall.desk.until("progress/one", it => assert.deepEqual(it.question.outcome.tally[round], totals))
}

async function makeGroups(hall, question) {
  const forecast = { answered: studentCount, at_tables: studentCount, whole_room: studentCount }
  assert.deepEqual(hall.desk.shown["progress/one"].forecast, forecast)

  // A page that was opened before there were tables names no way, and gets the whole room.
  const isAtTables = question.number % 2 === 1
  await call(hall.teacher, "rounds/close_first", { id: question.id, ...(isAtTables && { way: "at_tables" }) })
  await reachEveryone(hall, question, "second_round")
  for (const [i, student] of hall.students.entries()) {
    const { table_name, is_visitor } = student.page.shown["answering/latest"].seat
    const expected = isAtTables ? [tableName(poolOf(i)), poolOf(i) !== seatOf(i)] : [undefined, false]
    assert.deepEqual([table_name, is_visitor], expected)
  }
}

// Each student has to hear from just the partners that their page names.
async function argue(student, { id }) {
  const { group_number, partners } = student.page.shown["answering/latest"].seat
  student.page.follow("discussion/messages", { id, group_number })
  await call(student, "discussion/send", { id, text: "Why?" })
  await student.page.until("discussion/messages", messages =>
    assert.deepEqual(messages.map(it => it.author).sort(), [student.name, ...partners].sort()),
  )
}

async function reveal(hall, question) {
  await call(hall.teacher, "rounds/close_second", { id: question.id })
  await reachEveryone(hall, question, "closed")
  await everyone(hall, it => it.page.until("answering/is_over", assert.ok))
  await everyone(hall, it => it.page.until("answering/earlier", listed => assert.equal(listed.length, question.number)))
}

// Takes a question that has just been asked through both rounds.
async function playRounds(hall, question) {
  const { id } = question
  hall.desk.follow("progress/one", { id })
  for (const { page } of hall.students) page.follow("answering/is_over", { class_id: hall.class_id, id })

  await step("answering", () => answerAll(hall, question, "first", firstChoice, [51, 50, 50]))
  await step("grouping", () => makeGroups(hall, question))
  await step("arguing", () => everyone(hall, student => argue(student, question)))
  await step("answering again", () => answerAll(hall, question, "second", secondChoice, [101, 50, 0]))
  await step("revealing", () => reveal(hall, question))
}

async function timed(person, name, args) {
  const start = performance.now()
  const result = await call(person, name, args)
  console.log(`${name} took ${Math.round(performance.now() - start)} ms`)
  return result
}

try {
  await ready()
  const teacher = await signUp("teacher")
  const class_id = await call(teacher, "classes/start", { name: "Physics" })
  const { code } = await call(teacher, "classes/taught", { class_id })
  const students = []
  for (let i = 0; i < studentCount; i++) students.push(await signUp(`student${i}`))
  await Promise.all(students.map(student => call(student, "roster/join", { code })))

  const following = (...names) => Object.fromEntries(names.map(name => [name, { class_id }]))
  for (const student of students) {
    student.page = openPage(student, following("classes/attended", "seating/own", "answering/latest", "answering/earlier"))
  }
  const desk = openPage(teacher, following("classes/taught"))
  const wall = openPage(teacher, following("classes/taught", "projector/slide"))

  const tableIds = []
  for (let position = 0; position < tableCount; position++) {
    tableIds.push(await call(teacher, "tables/add", { class_id, name: tableName(position) }))
  }
  const sit = async (student, i) => {
    const table_id = tableIds[seatOf(i)]
    await call(student, "seating/sit", { class_id, table_id })
    await student.page.until("seating/own", own => assert.deepEqual([own.tables.length, own.table_id], [tableCount, table_id]))
  }
  await step("sitting down", () => Promise.all(students.map(sit)))

  // This is the costliest screen, since it reads the whole course again after each save.
  const reportPage = openPage(teacher, following("classes/taught", "misunderstandings/report"))

  const hall = { teacher, students, class_id, desk, wall }
  let latest
  for (let number = 1; number < questionCount; number++) {
    latest = await ask(hall, number)
    await playRounds(hall, latest)
  }
  const repeat = await askAgain(hall, latest, questionCount)
  await playRounds(hall, repeat)
  for (const [name, time] of Object.entries(slowest)) console.log(`${name} took up to ${time} ms`)

  const { question, groups, comparison } = await timed(teacher, "progress/one", { id: repeat.id })
  assert.deepEqual(question.outcome.tally.moves, moves)
  const grouped = groups.flatMap(group => group.members.map(member => member.name))
  assert.deepEqual(grouped.sort(), students.map(student => student.name).sort())
  assert.ok(groups.every(({ members }) => members.some(it => it.first !== members[0].first)))

  const lapsed = students.filter((_, i) => firstChoice(i) === 2).map(student => student.name)
  assert.deepEqual([comparison.began_right, comparison.counted], [51, 101])
  assert.deepEqual(comparison.lapses.map(it => [it.name, it.first]), lapsed.sort().map(name => [name, 2]))

  const report = await timed(teacher, "misunderstandings/report", { class_id })
  assert.deepEqual(
    report.map(it => [it.name, it.status, it.holders.length]),
    [["Stubborn", "persists", 50], ["Fleeting", "cleared", 0]],
  )
  await reportPage.until("misunderstandings/report", shown => assert.deepEqual(shown, report))
  assert.equal((await timed(students[0], "answering/earlier", { class_id })).length, questionCount)

  await timed(teacher, "tables/delete", { class_id, seen: { id: tableIds[0], name: tableName(0) } })
  const sitters = await timed(teacher, "seating/list", { class_id })
  assert.deepEqual([sitters.length, sitters.filter(it => !it.table_id).length], [studentCount, 6])
} finally {
  for (const page of pages) page.close()
  stop()
}
