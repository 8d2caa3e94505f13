import test_tabs { css }
import server/scenarios { becomes_true, wait }
import ./lesson { Lesson, a, answer_all, b, c, falling }
import ./main { play }

with scenarios, test_tabs

test "a lesson is run from the projector, which holds back the answer until the end" {
  play(() => {
    lesson = Lesson()
    (students, id) = (lesson.enroll_all(["Ann", "Bo", "Cy"]), lesson.write(falling()))
    wall = lesson.teacher_tab()
    wall.click("Projector view")
    expect wall.is_visible(lesson.code) and wall.is_visible("3 students have joined")
    wall.click("Ask the next question")

    answer_all(students, id, :first, [a, c, none])
    expect becomes_true(2s, () => wall.is_visible("2 of 3 have answered"))
    wait(1s)
    wall.click("Close round and make groups")
    wall.click("Close it")
    expect wall.texts(css(".groups li")) == ["1 Ann, Bo"]

    answer_all(students, id, :second, [b, b, a])
    expect becomes_true(2s, () => wall.is_visible("3 of 3 have answered again"))
    expect lesson.teacher.send(Server.projector.slide(lesson.class_id)).question?.outcome is none
    wait(1s)
    wall.click("Close round and show results")
    expect wall.texts(css(".correct p")) == ["Neither"]
    expect wall.texts(css(".bar b")) == ["1", "1", "0", "2", "1", "0"]
    expect wall.is_visible("No more questions are waiting.")
  })
}
