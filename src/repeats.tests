// Asking a question again. hiding.tests has what an open repeat hides.
import calls { Edit }
import tasks
import test_tabs { BrowserTab, css }
import server/scenarios { TestClient, becomes_true, kill, start }
import ./deleting
import ./drafts
import ./lesson { Lesson, a, answer_all, b, c, falling }
import ./main { play }
import ./misunderstandings
import ./planning
import ./progress
import ./rounds
import ./wording { Option, Wording }

with scenarios

// A is correct.
pub fn dropping() -> Wording {
  options = falling().options
  Wording { ..falling(), options: [options[1], options[0], options[2]] }
}

fn coasting() -> Wording {
  Wording {
    prompt: "What keeps a puck moving?",
    options: [
      Option { text: "Nothing", is_correct: true },
      Option { text: "The push", misunderstanding: "Motion needs force" },
    ],
  }
}

// Closes questions 1 and 2, and returns the students and the id of question 1.
pub fn last_week(lesson: Lesson) -> (List<TestClient>, Text) {
  students = lesson.enroll_all(["Ann", "Bo", "Cy", "Di", "Ed", "Flo"])
  id = lesson.play(dropping(), students, [a, b, b, c, b, none], [a, a, a, a, b, a])
  _ = lesson.play(coasting(), students[..2], [a, b], [a, b])
  (students, id)
}

fn shown(lesson: Lesson, id: Text) -> progress.Progress {
  lesson.teacher.send(Server.progress.one(id))
}

fn question_count(lesson: Lesson) -> Int {
  lesson.teacher.send(Server.progress.list(lesson.class_id)).size
    + lesson.teacher.send(Server.drafts.list(lesson.class_id)).size
}

test "one press opens a repeat, and leaves the earlier question and the drafts alone"
    with test_tabs {
  play(() => {
    lesson = Lesson()
    (students, id) = last_week(lesson)
    _ = (lesson.write(coasting()), lesson.write(falling()))
    list_drafts = Server.drafts.list(lesson.class_id)
    (earlier, waiting) = (shown(lesson, id), lesson.teacher.send(list_drafts))
    desk = lesson.teacher_tab("/asked/{id}")
    desk.click("Ask again")

    asked = lesson.seen_by(students[0])
    expect asked.number == 3 and asked.stage is :first_round and asked.first is none
    expect asked.prompt == "Which lands first?"
    expect asked.options == ["Neither", "The brick", "The marble"]
    expect desk.address() == "/teach/{lesson.class_id}/asked/{asked.id}"
    expect desk.is_visible("0 of 6 have answered") and not desk.is_visible("Ask again")
    expect desk.texts(css(".bar b")) == ["0", "0", "0"]

    outcome = shown(lesson, asked.id).question.outcome
    expect outcome.options == earlier.question.outcome.options and outcome.correct == 0
    expect outcome.explanation == "Gravity speeds up every mass alike."
    expect shown(lesson, id) == earlier and lesson.teacher.send(list_drafts) == waiting
  })
}

test "asking again is refused while a question is open, on a draft, and for anyone else"
    with test_tabs {
  play(() => {
    (lesson, other) = (Lesson(), Lesson("Tom"))
    ann = lesson.enroll("Ann")
    (closed, draft) = (lesson.play(falling(), [ann], [a], [b]), lesson.write(falling()))
    for caller in [ann, other.teacher] {
      expect caller.send(Server.rounds.ask_again(closed)) fails e and e.kind is :not_found
    }

    expect lesson.ask_again(draft) fails e and e.message == "This question hasn't been asked yet."

    open = lesson.ask(coasting())
    answer_all([ann], open, :first, [a])
    if each(false, true) { lesson.close_first(open) }
    expect lesson.ask_again(open) fails e and e.kind is :invalid
    desk = lesson.teacher_tab("/asked/{closed}")
    desk.click("Ask again")
    expect desk.has_text(css("body"), "Question 2 is still open. Finish that one first.")
    expect question_count(lesson) == 3
  })
}

test "a repeat can be a class's 1,000th question, but not its 1,001st" with test_tabs {
  set_time_limit(2m)
  play(() => {
    lesson = Lesson()
    ann = lesson.enroll("Ann")
    id = lesson.play(falling(), [ann], [a], [b])

    // Doubling nine times, and adding one after these, takes the class from 1 question to 999.
    for doubling in 1..=9 {
      lesson.teacher.send(Server.planning.copy_class(lesson.class_id, lesson.class_id))
      if doubling is 1..=4 | 7..=9 { _ = lesson.write(falling()) }
    }

    lesson.run(lesson.ask_again(id), [ann], [b], [b])
    desk = lesson.teacher_tab("/asked/{id}")
    desk.click("Ask again")
    expect desk.has_text(css("body"), "A class can have up to 1,000 questions.")
    expect question_count(lesson) == 1_000 and lesson.seen_by(ann).stage is :closed
  })
}

test "two presses at the same moment open one repeat" {
  set_time_limit(2m)
  play(() => {
    lesson = Lesson()
    id = lesson.play(falling(), [lesson.enroll("Ann")], [a], [b])
    simulate(only: [], () => {
      replies = tasks.map_index(2, _ => lesson.teacher.post_call(Server.rounds.ask_again(id)))
      expect replies.count(it => it.status() == 200) == 1 and question_count(lesson) == 2
      expect replies.count(it => it.contains("Question 2 is still open.")) == 1
    })
  })
}

test "every screen labels a repeat, until its earlier question is deleted" with test_tabs {
  play(() => {
    lesson = Lesson()
    (students, first) = last_week(lesson)
    third = lesson.ask_again(first)
    tabs = [
      lesson.teacher_tab(),
      lesson.student_tab(students[0]),
      lesson.teacher_tab("/asked/{third}"),
      lesson.student_tab(students[0], "/asked/{third}"),
      lesson.projector_tab(),
    ]

    (of_1, of_3) = (Text("Repeat of question 1"), Text("Repeat of question 3"))
    labels_become([[of_1], [of_1], [of_1], [of_1], [of_1]], tabs)
    lesson.run(third, students[..2], [a, b], [a, a])
    _ = lesson.ask_again(third)
    labels_become([[of_3, of_1], [of_3, of_1], [of_1], [of_1], [of_3]], tabs)
    lesson.delete_question(first)
    labels_become([[of_3], [of_3], [], [], [of_3]], tabs)
  })
}

fn labels_become(expected: List<List<Text>>, tabs: [BrowserTab]) {
  for i, tab in tabs {
    expect becomes_true(5s, () => tab.texts(css(".repeat")) == expected[i])
  }
}

test "a repeat that's taken back or copied is an ordinary draft" with test_tabs {
  play(() => {
    lesson = Lesson()
    (students, first) = last_week(lesson)
    (later, repeat) = (lesson.write(coasting()), lesson.ask_again(first))
    lesson.teacher.send(Server.planning.duplicate(repeat))
    lesson.teacher.send(Server.deleting.take_back(repeat))
    [taken_back, second, copied] = lesson.teacher.send(Server.drafts.list(lesson.class_id))
        .map(it => copy it.id)
      else panic("three drafts")
    expect second == later

    reworded = Wording { ..dropping(), prompt: each("Which lands first?", "Which lands last?") }
    _ = lesson.teacher.send(Server.drafts.update(taken_back, Edit.of(dropping(), reworded)))
    for id in [taken_back, copied] {
      lesson.teacher.send(Server.rounds.ask(id))
      lesson.run(id, students[..2], [a, b], [a, a])
      desk = lesson.teacher_tab("/asked/{id}")
      expect desk.is_visible("Changes of mind") and desk.count(css(".repeat, .stuck")) == 0
    }

    expect shown(lesson, taken_back).question.prompt == reworded.prompt
  })
}

// Plays the repeat of question 1, while Di is away, and returns its id.
fn this_week(lesson: Lesson, students: [TestClient], first: Text) -> Text {
  id = lesson.ask_again(first)
  lesson.run(id, students, [a, b, a, none, a, b], [a, a, b, none, b, a])
  id
}

// The figure on the teacher's page, and then each student that it names.
fn stuck(lesson: Lesson, id: Text) -> List<Text> {
  desk = lesson.teacher_tab("/asked/{id}")
  expect desk.is_visible("Changes of mind")
  lines = desk.texts(css(".stuck .figure, .stuck li"))
  desk.close()
  lines
}

const bo_lost_it: List<Text> = ["2 of 3 began right this time", "Bo began on B The brick"]
const flo_lost_it: List<Text> = ["2 of 3 began right this time", "Flo began on C The marble"]

test "a closed repeat shows the teacher whether it stuck, and counts in the report" with test_tabs {
  play(() => {
    lesson = Lesson()
    (students, first) = last_week(lesson)
    (earlier, third) = (shown(lesson, first), this_week(lesson, students, first))
    expect stuck(lesson, third) == bo_lost_it and stuck(lesson, first).is_empty()
    expect shown(lesson, first) == earlier
    tally = earlier.question.outcome.tally
    expect tally.first == [1, 3, 1] and tally.second == [5, 1, 0]

    heavy = copy lesson.teacher.send(Server.misunderstandings.report(lesson.class_id))[0]
    expect heavy.name == "Heavy is faster" and heavy.status is :persists
    expect heavy.holders is [holder] and holder.name == "Ed" and holder.question_numbers == [1, 3]
  })
}

test "neither a student nor the projector is sent the comparison" with test_tabs {
  play(() => {
    lesson = Lesson()
    (students, first) = last_week(lesson)
    third = this_week(lesson, students, first)
    expect students[0].send(Server.progress.one(third)) fails e and e.kind is :not_found
    tabs = [
      lesson.student_tab(students[0]),
      lesson.student_tab(students[0], "/asked/{third}"),
      lesson.projector_tab(),
    ]

    for tab in tabs {
      received = tab.received_text()
      expect received.contains(`"repeat_of":1`) and received.contains("Gravity")
      expect not [`"comparison"`, `"began_right"`, `"lapses"`].any(it => received.contains(it))
    }

    // This comes last, since her own screen shares a browser with the projector.
    expect lesson.teacher_tab("/asked/{third}").received_text().contains(`"began_right":2`)
  })
}

test "a repeat's repeat is compared with it, after a restart and without the first question"
    with test_tabs {
  play(() => {
    lesson = Lesson()
    (students, first) = last_week(lesson)
    third = this_week(lesson, students, first)
    fourth = lesson.ask_again(third)
    answer_all(students, fourth, :first, [a, a, a, a, a, c])
    expect shown(lesson, fourth).comparison is none
    lesson.close_first(fourth)
    expect shown(lesson, fourth).comparison is none
    lesson.close_second(fourth)
    expect stuck(lesson, fourth) == flo_lost_it and stuck(lesson, third) == bo_lost_it

    before = shown(lesson, third)
    kill()
    start([])
    expect stuck(lesson, fourth) == flo_lost_it and stuck(lesson, third) == bo_lost_it

    lesson.delete_question(first)
    after = shown(lesson, third)
    expect after.question.repeat_of is none and stuck(lesson, third).is_empty()
    expect after.question.outcome == before.question.outcome and after.groups == before.groups
    expect shown(lesson, fourth).question.repeat_of == 3 and stuck(lesson, fourth) == flo_lost_it
  })
}

test "if nobody ended right before, there's nobody to compare" with test_tabs {
  play(() => {
    lesson = Lesson()
    students = lesson.enroll_all(["Ann", "Bo"])
    repeat = lesson.ask_again(lesson.play(dropping(), students, [a, b], [c, b]))
    lesson.run(repeat, students, [a, a], [a, a])
    expect stuck(lesson, repeat) == ["There's nobody to compare."]
    expect not lesson.teacher_tab("/asked/{repeat}").screen().contains("0 of 0")
  })
}

test "a comparison lists students by name, and keeps one who has since been removed"
    with test_tabs {
  play(() => {
    lesson = Lesson()
    students = lesson.enroll_namesakes(["Sam", "Sam", "Ann", "Cy"])
    repeat = lesson.ask_again(lesson.play(dropping(), students, [b, b, b, b], [a, a, a, a]))
    lesson.run(repeat, students, [b, c, c, none], [a, a, a, b])
    lesson.remove("Ann")
    expect stuck(lesson, repeat) == [
      "0 of 3 began right this time",
      "Ann began on C The marble",
      "Sam began on B The brick",
      "Sam (2) began on C The marble",
    ]
  })
}
