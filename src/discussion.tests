import tasks
import test_tabs { css }
import server/scenarios { TestClient, becomes_true }
import ./lesson { Lesson, a, answer_all, b, falling }
import ./main { play }

with scenarios

// Returns the students, and the id of a question that's in its second round.
fn arguing(lesson: Lesson, names: [Str]) -> (List<TestClient>, Text) {
  (students, id) = (lesson.enroll_all(names), lesson.ask(falling()))
  answer_all(students, id, :first, [a, b, a, b])
  lesson.close_first(id)
  (students, id)
}

test "partners write to each other, and the teacher can read it" with test_tabs {
  play(() => {
    lesson = Lesson()
    (students, id) = arguing(lesson, ["Ann", "Bo"])
    (ann, bo) = (lesson.student_tab(students[0]), lesson.student_tab(students[1]))
    ann.type("Message", "Bricks are heavy")
    ann.click("Send")
    expect ann.value("Message") == ""
    expect becomes_true(2s, () => bo.texts(css(".messages p")) == ["Ann Bricks are heavy"])
    students[1].send(Server.discussion.send(id, "And harder to move"))

    desk = lesson.teacher_tab("/asked/{id}")
    desk.click("Read 2 messages")
    expect desk.texts(css(".messages p")) == ["Ann Bricks are heavy", "Bo And harder to move"]
  })
}

test "a group's messages are closed to the rest of the class, and end with the round" {
  play(() => {
    lesson = Lesson()
    (students, id) = arguing(lesson, ["Ann", "Bo", "Cy", "Di"])
    latecomer = lesson.enroll("Ed")
    students[0].send(Server.discussion.send(id, "I chose A"))
    reading = Server.discussion.messages(id, lesson.seen_by(students[0]).seat?.group_number else 0)
    expect students.count(student => student.send(reading) fails _) == 2
    expect latecomer.send(reading) fails e and e.kind is :not_found
    expect latecomer.send(Server.discussion.send(id, "Hi")) fails e
      and e.message == "You aren't in a group."

    lesson.close_second(id)
    expect students[0].send(Server.discussion.send(id, "Hi")) fails e
      and e.message.starts_with("The question has closed")
    lesson.remove("Ann")
    expect students[0].send(reading) fails e and e.kind is :not_found
  })
}

test "partners who write at once lose nothing, and one can't use up the other's messages" {
  play(() => {
    (students, id) = arguing(Lesson(), ["Ann", "Bo"])
    _ = tasks.map_index(6, i => students[i % 2].post_call(Server.discussion.send(id, "Yes")))
    expect students[0].send(Server.discussion.messages(id, 1)).size == 6
    for _ in 3..50 { students[0].send(Server.discussion.send(id, "No")) }
    expect students[0].send(Server.discussion.send(id, "No")) fails e
      and e.message.contains("up to 50")
    students[1].send(Server.discussion.send(id, "Yes"))
  })
}

test "a message during the first round is refused" {
  play(() => {
    lesson = Lesson()
    (ann, id) = (lesson.enroll("Ann"), lesson.ask(falling()))
    expect ann.send(Server.discussion.send(id, "Hi")) fails e
      and e.message == "The groups haven't been made yet."
  })
}
