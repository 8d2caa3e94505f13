import test_tabs { css }
import server/scenarios { becomes_true }
import ./answering
import ./classes
import ./discussion
import ./lesson { Lesson, a, answer_all, b, falling, titled }
import ./main { play }
import ./misunderstandings

with scenarios

test "a question that's taken back is the next draft, and starts afresh" with test_tabs {
  play(() => {
    lesson = Lesson()
    _ = lesson.write(titled("Later"))
    (ann, id) = (lesson.enroll("Ann"), lesson.ask(falling()))
    ann.send(Server.answering.answer(id, :first, 0))
    desk = lesson.teacher_tab("/asked/{id}")
    desk.click("More for Which lands first?")
    desk.click("Take back")
    desk.click("Take it back")
    expect desk.texts(css(".draft .prompt")) == ["Which lands first?", "Later"]

    desk.click("Ask Which lands first?")
    expect ann.send(Server.answering.answer(id, :first, 0)) fails e and e.kind is :not_found
    expect lesson.seen_by(ann).first is none and lesson.seen_by(ann).number == 1
  })
}

test "a deleted question no longer counts in the report" with test_tabs {
  play(() => {
    lesson = Lesson()
    students = lesson.enroll_all(["Ann", "Bo"])
    _ = lesson.play(falling(), students, [a, b], [a, b])
    id = lesson.play(falling(), students, [a, b], [a, b])
    report = Server.misunderstandings.report(lesson.class_id)
    expect lesson.teacher.send(report)[0].status is :persists
    expect lesson.teacher.send(Server.deleting.take_back(id)) fails e and e.kind is :invalid

    desk = lesson.teacher_tab("/asked/{id}")
    desk.click("More for Which lands first?")
    desk.click("Delete")
    desk.click("Delete it")
    expect desk.count(css(".closed")) == 1
    expect lesson.teacher.send(report)[0].status is :survived
  })
}

test "a draft isn't deleted if it has been asked since the teacher saw it" {
  play(() => {
    lesson = Lesson()
    id = lesson.ask(falling())
    seen = Seen.of(QuestionHeading { id, prompt: "Which lands first?", stage: :draft })
    expect lesson.teacher.send(Server.deleting.delete_question(seen)) fails e
      and e.code == "changed_elsewhere"
  })
}

test "a class is deleted in the middle of a lesson, and its students are told" with test_tabs {
  play(() => {
    lesson = Lesson()
    (students, id) = (lesson.enroll_all(["Ann", "Bo"]), lesson.ask(falling()))
    _ = lesson.write(falling())
    answer_all(students, id, :first, [a, b])
    lesson.close_first(id)
    students[0].send(Server.discussion.send(id, "Why?"))
    seen = Seen.of(ClassHeading { id: lesson.class_id, name: "Physics" })
    expect students[0].send(Server.deleting.delete_class(seen)) fails e and e.kind is :not_found

    (phone, desk) = (lesson.student_tab(students[0]), lesson.teacher_tab("/settings"))
    desk.click("Delete this class")
    desk.click("Delete it")
    expect desk.address() == "/" and desk.count(css(".class-card")) == 0
    expect becomes_true(
      5s,
      () => phone.is_visible("That class doesn't exist, or you aren't in it."),
    )
    expect students[0].send(Server.classes.mine()).attended.is_empty()
  })
}
