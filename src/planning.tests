import test_tabs { css }
import server/scenarios
import ./classes
import ./lesson { Lesson, a, b, falling, titled }
import ./main { play }

with scenarios, test_tabs

test "a teacher copies the samples" {
  play(() => {
    desk = Lesson().teacher_tab()
    desk.click("Copy from")
    desk.click("Samples: forces and motion")
    expect desk.count(css(".draft")) == 4
  })
}

test "a teacher duplicates a draft and reorders the list" {
  play(() => {
    lesson = Lesson()
    _ = (lesson.write(titled("One")), lesson.write(titled("Two")))
    desk = lesson.teacher_tab()
    desk.click("More for Two")
    desk.click("Copy as a new draft")
    desk.press_in("Move One", "space")
    desk.press("down")
    desk.press("space")
    expect desk.texts(css(".draft .prompt")) == ["Two", "One", "Two"]
    desk.reload()
    expect desk.texts(css(".draft .prompt")) == ["Two", "One", "Two"]
  })
}

test "a teacher copies her own class's questions as drafts, but nobody else's" {
  play(() => {
    (lesson, other) = (Lesson(), Lesson("Otto"))
    _ = lesson.write(titled("Waiting"))
    _ = lesson.play(titled("Asked"), [lesson.enroll("Ann")], [a], [b])
    next_year = Lesson {
      ..lesson,
      class_id: lesson.teacher.send(Server.classes.start("Next year")),
    }

    desk = next_year.teacher_tab()
    desk.click("Copy from")
    desk.click("Physics")
    expect desk.texts(css(".draft .prompt")) == ["Asked", "Waiting"]

    for (to, from) in [(other.class_id, lesson.class_id), (lesson.class_id, other.class_id)] {
      expect other.teacher.send(Server.planning.copy_class(to, from)) fails _
    }
  })
}

test "a copy that would overfill a class adds nothing, and the teacher is told why" {
  play(() => {
    lesson = Lesson()
    _ = lesson.write(falling())
    doubling = Server.planning.copy_class(lesson.class_id, lesson.class_id)
    for _ in 0..9 { lesson.teacher.send(doubling) }
    expect lesson.teacher.send(doubling) fails e
      and e.message.starts_with("A class can have up to 1,000 questions.")
    expect lesson.teacher.send(Server.drafts.list(lesson.class_id)).size == 512
  })
}

test "copying a class that has no questions adds nothing, and the teacher is told why" {
  play(() => {
    lesson = Lesson()
    _ = lesson.teacher.send(Server.classes.start("Art"))
    desk = lesson.teacher_tab()
    desk.click("Copy from")
    desk.click("Art")
    expect desk.has_text(css("body"), "That class has no questions to copy.")
    expect lesson.teacher.send(Server.drafts.list(lesson.class_id)).is_empty()
  })
}
