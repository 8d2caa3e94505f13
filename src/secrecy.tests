// Each of these plays a scene twice, changing only a secret, and fails if any route then sends a
// student something different, or if the projector shows the room anything different.
import calls { Edit, Seen }
import codec
import sha256
import server/scenarios { TestClient }
import server/two_worlds
import ../share/terms { Round }
import ./answering
import ./classes { ClassName }
import ./discussion
import ./drafts
import ./lesson { Lesson, a, answer_all, b, falling, titled, with_swapped_key }
import ./main { play }
import ./misunderstandings
import ./planning
import ./projector
import ./roster
import ./rounds
import ./tables { Table }
import ./wording { Wording }

with scenarios

// The test can't work out arguments for these, so each scene has the student try them.
fn try_other_calls(lesson: Lesson, student: TestClient, id: Str) {
  _ = student.post_call(Server.roster.join(lesson.code))
  _ = student.post_call(Server.discussion.send(id, "Why?"))
  table = lesson.tables().first() else Table { id: "none", name: "Window" }
  _ = student.post_call(Server.tables.delete(lesson.class_id, Seen.of(table)))
  _ = student.post_call(Server.tables.add(lesson.class_id, "Window"))
  _ = student.post_call(Server.planning.copy_class(lesson.class_id, lesson.class_id))
  _ = student.post_call(Server.misunderstandings.rename(lesson.class_id, "Heavy is faster", "Mass"))
}

// Only what's sent to an outsider is compared, and the projector is signed in as the teacher. So
// the student names a class of their own after a digest of what the projector is sent.
fn watch_the_projector(lesson: Lesson, student: TestClient) {
  slide = lesson.teacher.post_call(Server.projector.slide(lesson.class_id))
  class = lesson.teacher.post_call(Server.classes.taught(lesson.class_id))
  expect slide.status() == 200 and class.status() == 200
  digest = codec.hex(sha256.sha256(slide.body + class.body))
  _ = student.send(Server.classes.start(ClassName(digest)))
}

// A password has nothing to do with a class.
const unrelated: [Str] = ["POST /_calls/reset/set_password"]

// It's worded unlike `falling`, so its results stay on show while that's open.
fn warm_up() -> Wording { titled("Which landed first?") }

test "a student can't tell which option is correct until the second round closes" {
  set_time_limit(5m)
  round = each(Round.first, Round.second)
  two_worlds.run(play, worlds => {
    lesson = Lesson()
    students = lesson.enroll_all(["Ann", "Bo"])
    _ = lesson.play(warm_up(), students, [a, b], [b, b])
    id = lesson.write(falling())
    _ = worlds.secretly_either(
      owner: lesson.teacher,
      outsiders: [copy students[0]],
      () => lesson.teacher.post_call(Server.drafts.update(id, Edit.of(falling(), falling()))),
      () => lesson.teacher.post_call(
        Server.drafts.update(id, Edit.of(falling(), with_swapped_key()))
      ),
    )

    lesson.teacher.send(Server.rounds.ask(id))
    answer_all(students, id, :first, [a, b])
    if round is :second { lesson.close_first(id) }
    watch_the_projector(lesson, students[0])
    try_other_calls(lesson, students[0], id)
  }, except: unrelated)
}

// A class of three is one group whatever they answer, so nothing at all should differ.
test "a student can't tell what a classmate answered, or so the totals, in either round" {
  set_time_limit(5m)
  (answered_in, looked_in) =
    each((Round.first, Round.first), (Round.first, Round.second), (Round.second, Round.second))
  two_worlds.run(play, worlds => {
    lesson = Lesson()
    students = lesson.enroll_all(["Ann", "Bo", "Cy"])
    _ = lesson.play(warm_up(), students, [a, b, b], [b, b, b])
    id = lesson.ask(falling())
    answer_all(students, id, :first, [a, b, b])
    if answered_in is :second { lesson.close_first(id) }
    _ = worlds.secretly_either(
      owner: students[1],
      outsiders: [copy students[0]],
      () => students[1].post_call(Server.answering.answer(id, answered_in, 0)),
      () => students[1].post_call(Server.answering.answer(id, answered_in, 2)),
    )

    if looked_in != answered_in { lesson.close_first(id) }
    watch_the_projector(lesson, students[0])
    try_other_calls(lesson, students[0], id)
  }, except: unrelated)
}

// In one world nobody at Window would have someone to disagree with, and in the other both would.
test "at tables, a student can't tell what staying seated costs, or what a classmate answered" {
  set_time_limit(5m)
  looked_in = each(Round.first, Round.second)
  two_worlds.run(play, worlds => {
    lesson = Lesson()
    students = lesson.enroll_all(["Ann", "Bo", "Cy", "Di"])
    lesson.add_tables(["Window", "Door"])
    lesson.seat(["Ann", "Bo"], "Window")
    lesson.seat(["Cy", "Di"], "Door")
    id = lesson.ask(falling())
    answer_all(students, id, :first, [a, a, b, b])
    _ = worlds.secretly_either(
      owner: students[1],
      outsiders: [copy students[0]],
      () => students[1].post_call(Server.answering.answer(id, :first, 0)),
      () => students[1].post_call(Server.answering.answer(id, :first, 2)),
    )

    if looked_in is :second { lesson.close_first(id, :at_tables) }
    watch_the_projector(lesson, students[0])
    try_other_calls(lesson, students[0], id)
  }, except: unrelated)
}

// The first question's own results aren't fetched before the repeat opens. A student who had seen
// them might remember, which is what a repeat is there to find out.
test "while a repeat is open, no earlier asking of it tells a student which option is correct" {
  set_time_limit(5m)
  round = each(Round.first, Round.second)
  two_worlds.run(play, worlds => {
    lesson = Lesson()
    (students, id) = (lesson.enroll_all(["Ann", "Bo"]), lesson.write(falling()))
    _ = worlds.secretly_either(
      owner: lesson.teacher,
      outsiders: [copy students[0]],
      () => lesson.teacher.post_call(Server.drafts.update(id, Edit.of(falling(), falling()))),
      () => lesson.teacher.post_call(
        Server.drafts.update(id, Edit.of(falling(), with_swapped_key()))
      ),
    )

    lesson.teacher.send(Server.rounds.ask(id))
    lesson.run(id, students, [a, b], [b, b])
    repeat = lesson.ask_again(id)
    lesson.run(repeat, students, [a, b], [b, b])
    open = lesson.ask_again(repeat)
    answer_all(students, open, :first, [a, b])
    if round is :second { lesson.close_first(open) }
    watch_the_projector(lesson, students[0])
    try_other_calls(lesson, students[0], open)
  }, except: unrelated)
}

test "a student can't tell what a draft says" {
  set_time_limit(5m)
  two_worlds.run(play, worlds => {
    lesson = Lesson()
    (ann, id) = (lesson.enroll("Ann"), lesson.write(falling()))
    reworded = titled("Why?")
    _ = worlds.secretly_either(
      owner: lesson.teacher,
      outsiders: [copy ann],
      () => lesson.teacher.post_call(Server.drafts.update(id, Edit.of(falling(), falling()))),
      () => lesson.teacher.post_call(Server.drafts.update(id, Edit.of(falling(), reworded))),
    )

    watch_the_projector(lesson, ann)
    try_other_calls(lesson, ann, id)
  }, except: unrelated)
}

test "once a question has closed, a student still can't tell who answered what" {
  set_time_limit(5m)
  two_worlds.run(play, worlds => {
    lesson = Lesson()
    (students, id) = (lesson.enroll_all(["Ann", "Bo", "Cy"]), lesson.ask(falling()))
    answer_all(students, id, :first, [a, a, a])
    lesson.close_first(id)
    _ = worlds.secretly_either(
      owner: lesson.teacher,
      outsiders: [copy students[0]],
      () => students[1].post_call(Server.answering.answer(id, :second, 1)),
      () => students[2].post_call(Server.answering.answer(id, :second, 1)),
    )

    lesson.close_second(id)
    watch_the_projector(lesson, students[0])
    try_other_calls(lesson, students[0], id)
  }, except: unrelated)
}
