import test_tabs { css }
import server/scenarios { TestClient, kill, start }
import ./lesson { Lesson, a, answer_all, b, c, falling }
import ./main { play }
import ./rename_dialog { submit_name }
import ./wording { Option, Wording }

with scenarios, test_tabs

// "Heavy is faster" is option C here, where it's A in `falling`.
fn sledding() -> Wording {
  Wording {
    prompt: "Whose sled wins?",
    options: [
      Option { text: "It's a tie", is_correct: true },
      Option { text: "The one that's pushed", misunderstanding: "Force is used up" },
      Option { text: "The adult's", misunderstanding: "Heavy is faster" },
    ],
  }
}

// Ann ends on "Heavy is faster" twice. Bo and Di each do once, since Di doesn't answer again.
fn two_questions() -> (Lesson, List<TestClient>) {
  lesson = Lesson()
  students = lesson.enroll_all(["Ann", "Bo", "Cy", "Di"])
  _ = lesson.play(falling(), students, [a, a, c, a], [a, b, b, a])
  _ = lesson.play(sledding(), students, [c, a, a, c], [c, c, b, none])
  (lesson, students)
}

test "the teacher sees which misunderstandings persist, and in whom" {
  play(() => {
    (lesson, students) = two_questions()

    // Neither a question that's still open nor a draft counts yet.
    open_id = lesson.ask(falling())
    answer_all(students, open_id, :first, [a, a, a, a])
    lesson.close_first(open_id)
    answer_all(students, open_id, :second, [b, a, a, a])
    var unasked = falling()
    unasked.options[2].misunderstanding = "Air holds things up"
    _ = lesson.write(unasked)

    desk = lesson.teacher_tab("/misunderstandings")
    expect desk.texts(css(".report h2"))
      == ["Heavy is faster", "Force is used up", "Small is faster", "Air holds things up"]
    expect desk.texts(css(".report .badge"))
      == ["Persists", "Survived last time", "Gone last time", "Not tested yet"]
    expect desk.texts(css(".persists .reading b")) == ["3", "2", "1", "2"]
    expect desk.attribute(css(".persists .reading:first-child .before"), "style")?.contains("75%")
      == true
    expect desk.texts(css(".persists .summary"))
      == ["After arguing about question 2, 2 of 3 held it. 1 student keeps ending on it:"]
    expect desk.texts(css(".holders li")) == ["Ann Q1, Q2"]
  })
}

test "the list of students says how each has done" {
  play(() => {
    (lesson, students) = two_questions()
    _ = lesson.play(falling(), students, [none, c, b, c], [b, b, c, b])
    desk = lesson.teacher_tab("/students")
    expect desk.texts(css("tbody td:not(:last-child)")).chunks(5).map(row => row.join("|"))
      == ["Ann|2|0|0|Heavy is faster", "Bo|3|1|2|", "Cy|3|2|1|", "Di|2|0|1|"]
  })
}

test "renaming a misunderstanding to another's name merges them" {
  play(() => {
    (lesson, _) = two_questions()
    desk = lesson.teacher_tab("/misunderstandings")
    desk.click("Rename Small is faster")
    submit_name(desk, "heavy is faster")
    expect desk.texts(css(".report h2")) == ["Heavy is faster", "Force is used up"]
    expect desk.texts(css(".persists .reading b")) == ["4", "2", "1", "2"]

    renaming_again = Server.misunderstandings.rename(lesson.class_id, "Small is faster", "Tiny")
    expect lesson.teacher.send(renaming_again) fails e and e.kind is :invalid
  })
}

// What the report says of "Heavy is faster": its status, its summary and whom it names.
fn on_heavy(lesson: Lesson) -> List<Text> {
  desk = lesson.teacher_tab("/misunderstandings")
  card = ".report:has([aria-label='Rename Heavy is faster'])"
  desk.texts(css("{card} :is(.badge, .summary, .holders li)"))
}

test "it doesn't persist in a student who has been removed, until they're let back in" {
  play(() => {
    lesson = Lesson()
    students = lesson.enroll_all(["Ann", "Bo", "Cy"])
    for _ in 0..2 { _ = lesson.play(falling(), students, [a, a, b], [a, b, b]) }
    (in_second, in_ann) =
      ("After arguing about question 2, 1 of 3 held it.", "1 student keeps ending on it:")
    expect on_heavy(lesson) == ["Persists", "{in_second} {in_ann}", "Ann Q1, Q2"]

    lesson.remove("Ann")
    expect on_heavy(lesson) == ["Survived last time", in_second]
    heavy = copy lesson.teacher.send(Server.misunderstandings.report(lesson.class_id))[0]
    expect heavy.readings.map(it => (it.number, it.after, it.tested)) == [(1, 1, 3), (2, 1, 3)]

    _ = lesson.play(falling(), students[1..], [b, b], [b, b])
    in_third = "After arguing about question 3, 0 of 2 held it."
    expect on_heavy(lesson) == ["Gone last time", in_third]

    lesson.let_back_in("Ann")
    expect on_heavy(lesson) == ["Persists", "{in_third} {in_ann}", "Ann Q1, Q2"]
  })
}

test "it goes on persisting in a classmate of a removed student, even after a restart" {
  play(() => {
    lesson = Lesson()
    students = lesson.enroll_all(["Ann", "Bo"])
    for _ in 0..2 { _ = lesson.play(falling(), students, [a, a], [a, a]) }
    lesson.remove("Ann")
    summary = "After arguing about question 2, 2 of 2 held it. 1 student keeps ending on it:"
    expect on_heavy(lesson) == ["Persists", summary, "Bo Q1, Q2"]
    kill()
    start([])
    expect on_heavy(lesson) == ["Persists", summary, "Bo Q1, Q2"]
  })
}
