// What a closed question shows. Every figure here was worked out by hand.
import test_tabs { css }
import server/scenarios { TestClient }
import ./lesson { Lesson, a, b, c, falling, titled }
import ./main { play }

with scenarios, test_tabs

// B is correct. Gus answers only the first time, and Hal only the second.
fn play_question(lesson: Lesson) -> (List<TestClient>, Text) {
  students = lesson.enroll_all(["Ann", "Bo", "Cy", "Di", "Ed", "Flo", "Gus", "Hal"])
  (
    students,
    lesson.play(falling(), students, [a, a, a, b, b, c, a, none], [b, b, a, c, b, a, none, b]),
  )
}

test "the teacher sees how many moved from each option to each other one" {
  play(() => {
    lesson = Lesson()
    (_, id) = play_question(lesson)
    desk = lesson.teacher_tab("/asked/{id}")
    expect desk.texts(css(".bar b")) == ["4", "2", "2", "4", "1", "1"]
    expect desk.is_visible("This counts only the 6 students who answered both times.")
    expect desk.texts(css(".stats dd")) == ["33% → 50%", "4", "2", "1"]
    expect desk.texts(css(".moved")) == ["1", "2", "0", "0", "1", "1", "1", "0", "0"]
    expect desk.texts(css("figure text")) == ["A 3", "B 2 ✓", "C 1", "A 2", "B 3 ✓", "C 1"]
    expect desk.count(css("figure path")) == 5

    // Four of the seven first answers were A.
    expect desk.attribute(css(".option-0 .faint .track > span"), "style")?.contains("57%") == true

    // Each student is 37 high, so the two who went from A to B leave at 50 and arrive at 113.
    expect desk.attribute(css("path.option-0:not(.stayed)"), "d")
      == "M84 50 C240 50 240 113 396 113 V187 C240 187 240 124 84 124 Z"
  })
}

test "a student sees the answer, their own story and the totals, and can come back to them" {
  play(() => {
    lesson = Lesson()
    (students, _) = play_question(lesson)
    phone = lesson.student_tab(students[3])
    expect phone.texts(css(".verdict > *")) == [
      "The answer is B.",
      "You moved from B to C.",
      "C comes from a common misunderstanding: Small is faster",
      "Gravity speeds up every mass alike.",
    ]
    expect phone.texts(css(".bar b")) == ["4", "2", "2", "4", "1", "1"]

    _ = lesson.ask(titled("And on the Moon?"))
    later = lesson.student_tab(students[6])
    expect later.texts(css(".earlier small"))
      == ["You chose A, and didn't answer again. The answer is B."]
    later.click("1. Which lands first?")
    expect later.is_visible("A comes from a common misunderstanding: Heavy is faster")
  })
}

test "a question that nobody answered twice has no changes of mind" {
  play(() => {
    lesson = Lesson()
    id = lesson.play(falling(), lesson.enroll_all(["Ann", "Bo"]), [a, none], [none, b])
    desk = lesson.teacher_tab("/asked/{id}")
    expect desk.is_visible("Nobody answered both times, so there are none to count.")
    expect desk.count(css("figure")) == 0
  })
}

test "those who answered once or never are told so, and a group that agreed is marked" {
  play(() => {
    lesson = Lesson()
    students = lesson.enroll_all(["Ann", "Bo", "Cy", "Di"])
    id = lesson.play(falling(), students, [a, a, none, none], [none, none, c, none])
    expect lesson.student_tab(students[2]).texts(css(".verdict > *")) == [
      "The answer is B.",
      "You chose C in the second round.",
      "C comes from a common misunderstanding: Small is faster",
      "Gravity speeds up every mass alike.",
    ]
    expect lesson.student_tab(students[3]).texts(css(".verdict > *"))
      == ["The answer is B.", "You didn't answer.", "Gravity speeds up every mass alike."]

    expect lesson.teacher_tab().texts(css(".closed small")) == ["Nobody answered twice"]
    desk = lesson.teacher_tab("/asked/{id}")
    expect desk.texts(css(".groups .badge")) == ["Agreed at first"]
    expect desk.texts(css(".groups li:has(.badge) .member")) == ["Ann A → –", "Bo A → –"]
  })
}
