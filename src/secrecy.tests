// Each of these plays a scene twice, changing only a secret, and fails if any route then sends a
// student something different.
import calls { Edit }
import server/scenarios { TestClient }
import server/two_worlds
import ../share/terms { Round }
import ./answering
import ./discussion
import ./drafts
import ./lesson { Lesson, a, answer_all, b, falling }
import ./main { play }
import ./misunderstandings
import ./roster
import ./rounds
import ./wording { Wording }

with scenarios

// The test can't work out arguments for these, so each scene has the student try them.
fn try_other_calls(lesson: Lesson, student: TestClient, id: Str) {
  _ = student.post_call(Server.roster.join(lesson.code))
  _ = student.post_call(Server.discussion.send(id, "Why?"))
  _ = student.post_call(Server.misunderstandings.rename(lesson.class_id, "Heavy is faster", "Mass"))
}

// A password has nothing to do with a class.
const unrelated: [Str] = ["POST /_calls/reset/set_password"]

test "a student can't tell which option is correct until the second round closes" {
  set_time_limit(5m)
  round = each(Round.first, Round.second)
  two_worlds.run(play, worlds => {
    lesson = Lesson()
    (students, id) = (lesson.enroll_all(["Ann", "Bo"]), lesson.write(falling()))
    var swapped = Wording { ..falling(), explanation: "Bricks are special." }
    (swapped.options[0].is_correct, swapped.options[1].is_correct) = (true, false)
    swapped.options[1].misunderstanding = "Everything is alike"
    _ = worlds.secretly_either(
      owner: lesson.teacher,
      outsiders: [copy students[0]],
      () => lesson.teacher.post_call(Server.drafts.update(id, Edit.of(falling(), falling()))),
      () => lesson.teacher.post_call(Server.drafts.update(id, Edit.of(falling(), swapped))),
    )

    lesson.teacher.send(Server.rounds.ask(id))
    answer_all(students, id, :first, [a, b])
    if round is :second { lesson.close_first(id) }
    try_other_calls(lesson, students[0], id)
  }, except: unrelated)
}

// A class of three is one group whatever they answer, so nothing at all should differ.
test "a student can't tell what a classmate answered, or so the totals, in either round" {
  set_time_limit(5m)
  (answered_in, looked_in) =
    each((Round.first, Round.first), (Round.first, Round.second), (Round.second, Round.second))
  two_worlds.run(play, worlds => {
    lesson = Lesson()
    (students, id) = (lesson.enroll_all(["Ann", "Bo", "Cy"]), lesson.ask(falling()))
    answer_all(students, id, :first, [a, b, b])
    if answered_in is :second { lesson.close_first(id) }
    _ = worlds.secretly_either(
      owner: students[1],
      outsiders: [copy students[0]],
      () => students[1].post_call(Server.answering.answer(id, answered_in, 0)),
      () => students[1].post_call(Server.answering.answer(id, answered_in, 2)),
    )

    if looked_in != answered_in { lesson.close_first(id) }
    try_other_calls(lesson, students[0], id)
  }, except: unrelated)
}

test "a student can't tell what a draft says" {
  set_time_limit(5m)
  two_worlds.run(play, worlds => {
    lesson = Lesson()
    (ann, id) = (lesson.enroll("Ann"), lesson.write(falling()))
    reworded = Wording { ..falling(), prompt: "Why?" }
    _ = worlds.secretly_either(
      owner: lesson.teacher,
      outsiders: [copy ann],
      () => lesson.teacher.post_call(Server.drafts.update(id, Edit.of(falling(), falling()))),
      () => lesson.teacher.post_call(Server.drafts.update(id, Edit.of(falling(), reworded))),
    )

    try_other_calls(lesson, ann, id)
  }, except: unrelated)
}

test "once a question has closed, a student still can't tell who answered what" {
  set_time_limit(5m)
  two_worlds.run(play, worlds => {
    lesson = Lesson()
    (students, id) = (lesson.enroll_all(["Ann", "Bo", "Cy"]), lesson.ask(falling()))
    answer_all(students, id, :first, [a, a, a])
    lesson.close_first(id)
    _ = worlds.secretly_either(
      owner: lesson.teacher,
      outsiders: [copy students[0]],
      () => students[1].post_call(Server.answering.answer(id, :second, 1)),
      () => students[2].post_call(Server.answering.answer(id, :second, 1)),
    )

    lesson.close_second(id)
    try_other_calls(lesson, students[0], id)
  }, except: unrelated)
}
