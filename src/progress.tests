import test_tabs { css }
import server/scenarios { becomes_true, wait }
import ./lesson { Lesson, a, answer_all, b, c, falling }
import ./main { play }

with scenarios, test_tabs

test "a teacher runs a question from her screen, and watches the answers come in" {
  play(() => {
    lesson = Lesson()
    (students, id) = (lesson.enroll_all(["Ann", "Bo", "Cy", "Di"]), lesson.write(falling()))
    desk = lesson.teacher_tab()
    desk.click("Ask Which lands first?")
    expect desk.is_disabled("Close round and make groups")

    answer_all(students, id, :first, [a, a, b, none])
    expect becomes_true(2s, () => desk.is_visible("3 of 4 have answered"))
    expect desk.is_visible("Waiting for Di") and desk.texts(css(".bar b")) == ["2", "1", "0"]
    wait(1s)
    desk.click("Close round and make groups")
    expect desk.is_visible("1 student hasn't answered. They won't be put in a group.")
    desk.click("Close it")

    answer_all(students, id, :second, [b, none, b, c])
    expect becomes_true(2s, () => desk.is_visible("3 of 4 have answered again"))
    expect desk.texts(css(".bar b")) == ["2", "0", "1", "2", "0", "1"]
    expect desk.texts(css(".groups h3")) == ["Group 1", "No group"]
    expect desk.texts(css(".member")).sorted() == ["Ann A → B", "Bo A → –", "Cy B → B", "Di – → C"]
    wait(1s)
    desk.click("Close round and show results")
    desk.click("Close it")

    // Only Ann and Cy answered both times.
    desk.click("Questions")
    expect desk.texts(css(".closed small")) == ["50% → 100% correct"]
  })
}

test "a press on a screen that's behind doesn't close the next round too" {
  play(() => {
    lesson = Lesson()
    (students, id) = (lesson.enroll_all(["Ann", "Bo"]), lesson.ask(falling()))
    answer_all(students, id, :first, [a, b])
    desk = lesson.teacher_tab("/asked/{id}")
    desk.set_network(:late_request(2s))
    desk.click("Close round and make groups")
    lesson.close_first(id)
    wait(10s)
    expect desk.has_text(css("body"), "This question is already in its second round.")
    expect lesson.seen_by(students[0]).stage is :second_round
  })
}

test "a student who is removed in the second round stays in their group, but isn't waited for" {
  play(() => {
    lesson = Lesson()
    (students, id) = (lesson.enroll_all(["Ann", "Bo", "Cy"]), lesson.ask(falling()))
    answer_all(students, id, :first, [a, b, c])
    lesson.close_first(id)
    answer_all(students, id, :second, [b, none, none])
    lesson.remove("Cy")
    expect lesson.student_tab(students[0]).is_visible("Talk it over with Bo and Cy")

    wall = lesson.projector_tab()
    desk = lesson.teacher_tab("/asked/{id}")
    expect [wall, desk].all(tab => tab.is_visible("1 of 2 have answered again"))
    expect desk.is_visible("Waiting for Bo")
    desk.click("Close round and show results")
    expect desk.is_visible("1 student hasn't answered. They won't count among the changes of mind.")
    desk.click("Wait")
    expect lesson.seen_by(students[0]).stage is :second_round
  })
}
