// A question, its options and its explanation are shown with their spaces as they were typed.
// A tab's text has its spaces run together, so these tests measure what's drawn.
import test_tabs { BrowserTab, css }
import server/scenarios { TestClient }
import ./lesson { Lesson, a, b }
import ./main { play }
import ./question { Prompt }
import ./wording { Option, Wording }

with scenarios, test_tabs

fn printing() -> Wording {
  Wording {
    prompt: "What does this print?\nfor i in range(2):\n    print(i)\nprint(9)",
    options: [
      Option { text: "a b", is_correct: true },
      Option { text: "a   b", misunderstanding: "Spaces add up" },
    ],
    explanation: "Just this is in the loop:\n    print(i)",
  }
}

// The projector, the student's page and the teacher's page for the latest question.
fn open_screens(lesson: Lesson, student: TestClient, id: Text) -> List<BrowserTab> {
  [
    lesson.teacher.open_tab("/projector/{lesson.class_id}"),
    lesson.student_tab(student),
    lesson.teacher_tab("/asked/{id}"),
  ]
}

test "options that differ only in spaces differ in width, and a long line still wraps" {
  play(() => {
    lesson = Lesson()
    ann = lesson.enroll("Ann")
    long_line = each("x".repeat(200), "x ".repeat(100), "{" ".repeat(199)}x")
    id = lesson.ask(Wording { ..printing(), prompt: Prompt("{printing().prompt}\n{long_line}") })
    if each(false, true) { lesson.run(id, [ann], [a], [b]) }
    for tab in open_screens(lesson, ann, id) {
      [narrow, wide] =
        tab.bounding_boxes(css(":not(:has(*))", text: "a b")) else panic("two options")
      expect wide.width > narrow.width + 4.0
      tab.resize(390, 800)
      expect not tab.overflows_horizontally(css("html"))
    }
  })
}
