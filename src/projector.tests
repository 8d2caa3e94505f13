import test_tabs { BrowserTab, css }
import server/scenarios { TestClient, becomes_true, wait }
import ../share/terms { Choice }
import ./deleting
import ./lesson { Lesson, a, answer_all, b, c, falling, with_swapped_key }
import ./main { play }
import ./wording { Wording }

with scenarios, test_tabs

test "a lesson is run from the projector, which holds back the answer until the end" {
  play(() => {
    lesson = Lesson()
    (students, id) = (lesson.enroll_all(["Ann", "Bo", "Cy"]), lesson.write(falling()))
    wall = lesson.teacher_tab()
    wall.click("Projector view")
    expect wall.is_visible(lesson.code) and wall.is_visible("3 students have joined")
    wall.click("Ask the next question")

    answer_all(students, id, :first, [a, c, none])
    expect becomes_true(2s, () => wall.is_visible("2 of 3 have answered"))
    wait(1s)
    wall.click("Close round and make groups")
    wall.click("Close it")
    expect wall.texts(css(".groups li")) == ["1 Ann, Bo"]

    answer_all(students, id, :second, [b, b, a])
    expect becomes_true(2s, () => wall.is_visible("3 of 3 have answered again"))
    expect lesson.teacher.send(Server.projector.slide(lesson.class_id)).question?.outcome is none
    wait(1s)
    wall.click("Close round and show results")
    expect wall.texts(css(".correct p")) == ["Neither"]
    expect wall.texts(css(".bar b")) == ["1", "1", "0", "2", "1", "0"]
    expect wall.is_visible("No more questions are waiting.")
  })
}

// Returns what the wall shows in each round of a question, which is then taken back.
fn shown_while_open(
  lesson: Lesson,
  wall: BrowserTab,
  wording: Wording,
  students: [TestClient],
  choices: [Choice?],
) -> (Text, Text) {
  id = lesson.ask(wording)
  answer_all(students, id, :first, choices)
  expect becomes_true(2s, () => wall.is_visible("3 of 3 have answered"))
  in_first = wall.screen()
  lesson.close_first(id)
  answer_all(students, id, :second, choices)
  expect becomes_true(2s, () => wall.is_visible("3 of 3 have answered again"))
  in_second = wall.screen()
  lesson.teacher.send(Server.deleting.take_back(id))
  (in_first, in_second)
}

// The teacher may call any query, so the server can't stop this page from asking for too much.
test "the projector's page looks the same whatever the answers are, and never fetches the key" {
  play(() => {
    lesson = Lesson()
    students = lesson.enroll_all(["Ann", "Bo", "Cy"])
    wall = lesson.projector_tab()
    expect shown_while_open(lesson, wall, falling(), students, [a, a, a])
      == shown_while_open(lesson, wall, with_swapped_key(), students, [b, c, b])

    received = wall.received_text()
    expect received.contains("The marble")
    secrets = ["is faster", "is alike", "Gravity", "are special", `"tally"`, `"correct"`]
    expect not secrets.any(it => received.contains(it))
  })
}

test "the room can't tell a tie from a majority by counting the groups" {
  play(() => {
    lesson = Lesson()
    students = lesson.enroll_all(["Ann", "Bo", "Cy", "Di", "Ed", "Flo"])
    sizes = [[a, a, a, b, b, b], [a, a, a, a, b, b]].map(choices => {
      id = lesson.ask(falling())
      answer_all(students, id, :first, choices)
      lesson.close_first(id)
      slide = lesson.teacher.send(Server.projector.slide(lesson.class_id))
      lesson.close_second(id)
      (slide.question?.groups else []).map(group => group.names.size)
    })

    expect sizes[0].sum() == 6 and sizes[0] == sizes[1]
  })
}
