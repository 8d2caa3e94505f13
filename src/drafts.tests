import calls { Edit }
import test_tabs { css }
import server/scenarios
import ./lesson { Lesson, falling, titled }
import ./main { play }

with scenarios

test "a teacher writes a question, is told what's missing, and edits it" with test_tabs {
  play(() => {
    desk = Lesson().teacher_tab()
    desk.click("Write a question")
    desk.type("Question", "Which is more?")
    desk.type("Option A", "0.25")
    desk.type("Option B", "0.3")
    desk.click("Remove option C")
    desk.click("Save question")
    expect desk.is_visible("Mark one option as correct.")
    desk.click("B is correct")
    desk.click("Save question")
    expect desk.is_visible("Name the misunderstanding behind this option, in up to 120 characters.")
    expect desk.is_focused("Misunderstanding behind A")
    desk.type("Misunderstanding behind A", "Longer is larger")
    desk.click("Save question")
    expect desk.texts(css(".draft small")) == ["Longer is larger"]

    desk.click("Edit Which is more?")
    expect desk.is_checked("B is correct") and desk.value("Option A") == "0.25"
    desk.type("Question", "Which is less?")
    desk.click("A is correct")
    desk.type("Misunderstanding behind B", "long")
    desk.click(css("[role=option]", text: "Longer is larger"))
    desk.click("Save question")
    desk.click("Edit Which is less?")
    expect desk.is_checked("A is correct") and not desk.is_checked("B is correct")
    expect desk.value("Misunderstanding behind B") == "Longer is larger"
  })
}

test "the server refuses a question that doesn't make sense" {
  play(() => {
    lesson = Lesson()
    var (one_option, two_correct, repeated) = (falling(), falling(), falling())
    one_option.options.truncate(1)
    two_correct.options[0].is_correct = true
    repeated.options[2].text = repeated.options[0].text
    expect lesson.write(one_option) fails e and e.message == "A question needs from 2 to 6 options."
    expect lesson.write(two_correct) fails e and e.message == "Mark one option as correct."
    expect lesson.write(repeated) fails e and e.message == "This is the same as option A."
  })
}

test "a misunderstanding keeps its spelling from question to question" {
  play(() => {
    lesson = Lesson()
    var second = falling()
    second.options[0].misunderstanding = " HEAVY is faster "
    _ = (lesson.write(falling()), lesson.write(second))
    expect lesson.teacher.send(Server.drafts.misunderstandings(lesson.class_id))
      == ["Heavy is faster", "Small is faster"]
  })
}

test "an edit doesn't overwrite one from another device" {
  play(() => {
    lesson = Lesson()
    id = lesson.write(falling())
    (first, second) = (titled("One?"), titled("Two?"))
    _ = lesson.teacher.send(Server.drafts.update(id, Edit.of(falling(), first)))
    expect lesson.teacher.send(Server.drafts.update(id, Edit.of(falling(), second))) fails e
      and e.code == "changed_elsewhere"
  })
}

test "a half-written question with a fourth option outlasts a reload" with test_tabs {
  play(() => {
    desk = Lesson().teacher_tab("/questions/new")
    desk.type("Question", "Which is more?")
    desk.click("Add an option")
    desk.type("Option D", "0.25")
    desk.type("Misunderstanding behind D", "Longer is larger")
    desk.reload()
    expect desk.value("Question") == "Which is more?" and desk.value("Option D") == "0.25"
    expect desk.value("Misunderstanding behind D") == "Longer is larger"
  })
}

test "an edit is kept until it's saved or canceled, and no longer" with test_tabs {
  play(() => {
    lesson = Lesson()
    desk = lesson.teacher_tab("/questions/{lesson.write(falling())}/edit")
    desk.click("Remove option A")
    desk.reload()
    expect desk.value("Option A") == "Neither" and desk.is_checked("A is correct")
    (button, first_option) = each(("Cancel", "The brick"), ("Save question", "Neither"))
    desk.click(button)
    desk.click("Edit Which lands first?")
    expect desk.value("Option A") == first_option
  })
}

test "a new question starts blank once the last was saved or canceled" with test_tabs {
  play(() => {
    desk = Lesson().teacher_tab("/questions/new")
    desk.click("Remove option C")
    desk.click("A is correct")
    for field in ["Question", "Option A", "Option B", "Misunderstanding behind B"] {
      desk.type(field, field)
    }

    desk.click(each("Cancel", "Save question"))
    desk.click("Write a question")
    expect desk.value("Question") == "" and desk.value("Option C") == ""
  })
}

test "the editor begins with three options, and allows from two to six" with test_tabs {
  play(() => {
    desk = Lesson().teacher_tab("/questions/new")
    letters = css(".option-fields .letter")
    expect desk.texts(letters) == ["A", "B", "C"]
    for _ in 0..3 { desk.click("Add an option") }
    expect desk.texts(letters) == ["A", "B", "C", "D", "E", "F"]
    expect not desk.is_visible("Add an option")
    for letter in ["F", "E", "D", "C"] { desk.click("Remove option {letter}") }
    expect desk.is_disabled("Remove option A") and desk.is_disabled("Remove option B")
  })
}
