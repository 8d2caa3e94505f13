import test_tabs { css }
import server/scenarios { becomes_true, wait }
import ../share/terms { Round }
import ./lesson { Lesson, falling }
import ./main { play }

with scenarios, test_tabs

test "a student's screen follows the lesson, and names their partner" {
  play(() => {
    lesson = Lesson()
    (ann, bo) = (lesson.enroll("Ann"), lesson.enroll("Bo"))
    phone = lesson.student_tab(ann)
    expect phone.has_text(css("main"), "The first question will appear here")
    id = lesson.ask(falling())
    expect becomes_true(2s, () => phone.is_visible("Which lands first?"))
    wait(1s)
    phone.click("C: The marble")
    expect phone.is_visible("Your first answer is C. You can change it until the round closes.")

    bo.send(Server.answering.answer(id, :first, 1))
    lesson.close_first(id)
    expect becomes_true(2s, () => phone.is_visible("Talk it over with Bo"))
    expect phone.texts(css(".group-number")) == ["Group 1"]
    expect phone.has_text("C: The marble", "Your first answer")
    expect phone.count(css("[aria-pressed=true]")) == 0
    wait(1s)
    phone.click("B: Neither")
    expect phone.attribute("B: Neither", "aria-pressed") == "true"
    expect lesson.seen_by(ann).first == 2 and lesson.seen_by(ann).second == 1
  })
}

test "a first answer that's overtaken by the teacher is refused, and the student is told" {
  play(() => {
    lesson = Lesson()
    (ann, bo, id) = (lesson.enroll("Ann"), lesson.enroll("Bo"), lesson.ask(falling()))
    bo.send(Server.answering.answer(id, :first, 1))
    phone = lesson.student_tab(ann)
    phone.set_network(:late_request(2s))
    phone.click("A: The brick")
    lesson.close_first(id)
    wait(10s)
    expect phone.has_text(css("body"), "The first round closed before your answer arrived")
    expect phone.has_text(css(".group-card"), "You missed the first round")
    expect lesson.student_tab(bo).has_text(css(".group-card"), "Nobody else answered")
    expect lesson.seen_by(ann).first is none and lesson.seen_by(ann).second is none
  })
}

test "an answer is saved, whatever the network loses or repeats" {
  play(() => {
    lesson = Lesson()
    (ann, _) = (lesson.enroll("Ann"), lesson.ask(falling()))
    phone = lesson.student_tab(ann)
    phone.set_network(each(:lost_request(1), :lost_reply(1), :repeat(20s)))
    phone.click("A: The brick")
    wait(15s)
    phone.set_network(:ok)
    phone.click("B: Neither")
    wait(45s)
    expect lesson.seen_by(ann).first == 1
  })
}

test "a student who goes back to their first choice on a slow network ends on it" {
  play(() => {
    lesson = Lesson()
    (ann, _) = (lesson.enroll("Ann"), lesson.ask(falling()))
    phone = lesson.student_tab(ann)
    phone.set_network(:late_request(5s))
    for option in ["A: The brick", "B: Neither", "A: The brick"] {
      phone.click(option)
      expect phone.is_visible("Sending {option[..1]}…")
      wait(1s)
    }

    wait(30s)
    expect lesson.seen_by(ann).first == 0
    expect phone.is_visible("Your first answer is A. You can change it until the round closes.")
  })
}

test "whatever a student presses while a round's answers are on their way, the last press counts" {
  set_time_limit(3m)
  play(() => {
    lesson = Lesson()
    (ann, id) = (lesson.enroll("Ann"), lesson.ask(falling()))
    phone = lesson.student_tab(ann)
    presses = [each(0, 1), each(0, 1), each(0, 1)]
    for round in Round.all {
      phone.set_network(if round is :first { :late_request(5s) } else { :offline })
      for option in presses {
        phone.click(css("button.option-{option}"))
        wait(1s)
      }

      phone.set_network(:ok)
      wait(30s)
      seen = lesson.seen_by(ann)
      expect (if round is :first { seen.first } else { seen.second }) == presses[2]
      if round is :first { lesson.close_first(id) }
      wait(2s)
    }
  })
}
