// A question, its options and its explanation are shown with their spaces as they were typed.
// A tab's text has its spaces run together, so these tests measure what's drawn.
import test_tabs { BrowserTab, css }
import server/scenarios { TestClient }
import ./lesson { Lesson, a, answer_all, b }
import ./main { play }
import ./question { Explanation, OptionText, Prompt }
import ./wording { Option, Wording }

with scenarios, test_tabs

fn printing() -> Wording {
  Wording {
    prompt: "What does this print?\nfor i in range(2):\n    print(i)\nprint(9)",
    options: [
      Option { text: "a b", is_correct: true },
      Option { text: "a   b", misunderstanding: "Spaces add up" },
    ],
    explanation: "Just this is in the loop:\n    print(i)",
  }
}

// The projector, the student's page and the teacher's page for the latest question.
fn open_screens(lesson: Lesson, student: TestClient, id: Text) -> List<BrowserTab> {
  [lesson.projector_tab(), lesson.student_tab(student), lesson.teacher_tab("/asked/{id}")]
}

test "options that differ only in spaces differ in width, and a long line still wraps" {
  set_time_limit(2m)
  play(() => {
    lesson = Lesson()
    ann = lesson.enroll("Ann")
    long_line = each("x".repeat(200), "x ".repeat(100), "{" ".repeat(199)}x")
    id = lesson.ask(Wording { ..printing(), prompt: Prompt("{printing().prompt}\n{long_line}") })
    if each(false, true) { lesson.run(id, [ann], [a], [b]) }
    for tab in open_screens(lesson, ann, id) {
      [narrow, wide] =
        tab.bounding_boxes(css(":not(:has(*))", text: "a b")) else panic("two options")
      expect wide.width > narrow.width + 4.0
      tab.resize(390, 800)
      expect not tab.overflows_horizontally(css("html"))
    }
  })
}

// Each text is a name that the page has nowhere else, then `gap`, and then a period.
fn gapped(name: Str, gap: Str) -> Wording {
  Wording {
    prompt: Prompt("{name}{gap}."),
    options: [
      Option { text: OptionText("RIGHT{gap}."), is_correct: true },
      Option { text: OptionText("WRONG{gap}."), misunderstanding: "Spaces add up" },
    ],
    explanation: Explanation("BECAUSE{gap}."),
  }
}

// The height of the shortest element that holds each text, by the screen and the text's name.
data Heights { by_place: Map<Text, F64> = Map() }

fn Heights.measure(edit self, screen: Str, tab: BrowserTab, within: Str = "main") {
  tab.resize(390, 800)
  for name in ["ASKED", "WAITING", "RIGHT", "WRONG", "BECAUSE"] {
    holders = css("{within} *", showing: name)
    if not tab.is_visible(holders) { continue }
    @by_place["{screen}: {name}"] =
      tab.bounding_boxes(holders).map(it => it.height).min() else panic("one is visible")
  }

  expect not tab.overflows_horizontally(css("html"))
  tab.close()
}

// Looks at every screen that shows a question, at each stage of a repeat.
fn heights_with(gap: Str, teacher_name: Str) -> Map<Text, F64> {
  lesson = Lesson(teacher_name)
  ann = lesson.enroll("pupil-of-{teacher_name}")
  first = lesson.play(gapped("ASKED", gap), [ann], [a], [a])
  _ = lesson.write(gapped("WAITING", gap))
  id = lesson.ask_again(first)
  var heights = Heights {}
  for stage in ["first round", "second round", "closed"] {
    [wall, phone, desk] = open_screens(lesson, ann, id) else panic("three screens")
    heights.measure("{stage}, projector", wall)
    heights.measure("{stage}, student", phone)
    heights.measure("{stage}, teacher", desk)
    heights.measure("{stage}, list", lesson.teacher_tab())
    match stage {
      "first round" => {
        answer_all([ann], id, :first, [b])
        lesson.close_first(id)
      }
      "second round" => lesson.close_second(id)
      else => {}
    }
  }

  heights.measure("earlier", lesson.student_tab(ann, "/asked/{first}"))
  desk = lesson.teacher_tab()
  desk.click(css(".draft [aria-haspopup]"))
  desk.click("Delete")
  heights.measure("deleting", desk, within: "dialog")
  heights.by_place
}

test "wherever a question, an option or an explanation is shown, its spaces take up room" {
  set_time_limit(5m)
  play(() => {
    // That many spaces don't fit on a phone's line, so the period has to go on a later one.
    (close, spaced) = (heights_with(" ", "Tess"), heights_with(" ".repeat(190), "Tom"))
    expect close.keys() == spaced.keys() and close.size == 40
    expect close.keys().filter(place => spaced[place] < 1.5 * close[place]) == []
  })
}

// A line can't be measured by itself, but the longest one sets its text's width.
test "an indented line begins to the right of the others, and no number pushes the first along" {
  play(() => {
    lesson = Lesson()
    ann = lesson.enroll("Ann")
    prompts: List<Prompt> = [
      "print(i)\nprint(i)",
      "print(i)\n    print(i)",
      "print(i)\np",
      "p\nprint(i)",
    ]
    for prompt in prompts + ["Latest"] {
      _ = lesson.play(Wording { ..printing(), prompt }, [ann], [a], [a])
    }

    for tab in [lesson.student_tab(ann), lesson.teacher_tab()] {
      widths =
        tab.bounding_boxes(css("a.prompt > :last-child", showing: "print")).map(it => it.width)
      [second_longest, first_longest, indented, flat] = widths else panic("four questions")
      expect indented > flat + 8.0 and first_longest == flat and second_longest == flat
    }
  })
}
