// An open question hides the results of its class's closed questions that have its wording.
// secrecy.tests looks for any other route that would give them away.
import calls { Edit }
import random
import test_tabs { BrowserTab, css }
import server/scenarios { TestClient, becomes_true, wait }
import ../share/terms { Round, letter }
import ./answering
import ./classes
import ./deleting
import ./drafts
import ./lesson { Lesson, a, answer_all, b, falling, titled }
import ./main { play }
import ./planning
import ./repeats { dropping, last_week }
import ./roster
import ./rounds
import ./wording { Option, Wording }

with scenarios, test_tabs

const hidden = "The answer is hidden while it's asked again."

// A is correct.
fn weighing() -> Wording {
  Wording {
    prompt: "Which is heavier?",
    options: [
      Option { text: "The lead", is_correct: true },
      Option { text: "The balloon", misunderstanding: "Big is heavy" },
    ],
    explanation: "Weigh them.",
  }
}

// ## What the server sends

fn first_draft(lesson: Lesson) -> Text {
  copy lesson.teacher.send(Server.drafts.list(lesson.class_id))[0].id
}

// Whether the student is sent its results, which their list and its page have to agree on.
fn is_sent_results(lesson: Lesson, student: TestClient, id: Text) -> Bool {
  listed = student.send(Server.answering.earlier(lesson.class_id)).first_where(it => it.id == id)
    else panic("it has closed")
  outcome = student.send(Server.answering.one(id)).outcome
  expect listed.correct == outcome?.correct
  outcome is not none
}

test "a student's pages hide the earlier question's results for as long as a repeat is open" {
  play(() => {
    lesson = Lesson()
    (students, first) = last_week(lesson)
    (bo, repeat) = (copy students[1], lesson.ask_again(first))
    (phone, page) = (lesson.student_tab(bo), lesson.student_tab(bo, "/asked/{first}"))
    expect phone.texts(css(".earlier small"))
      == ["You chose B both times. The answer is A.", hidden]
    expect page.is_visible("You moved from B to A. {hidden}") and page.count(css(".totals")) == 0
    expect not page.received_text().contains("Gravity")

    if each(false, true) {
      lesson.teacher.send(Server.deleting.take_back(repeat))
    } else {
      lesson.run(repeat, [bo], [b], [b])
    }

    expect becomes_true(5s, () => phone.is_visible("You moved from B to A. The answer is A."))
    expect becomes_true(5s, () => page.texts(css(".bar b")) == ["1", "5", "3", "1", "1", "0"])
  })
}

test "an open repeat hides the answer to every question that's worded as it is, and no other" {
  play(() => {
    lesson = Lesson()
    (students, first) = last_week(lesson)
    lesson.run(lesson.ask_again(first), students[..1], [a], [a])
    _ = lesson.play(dropping(), students[..1], [a], [a])
    _ = lesson.play(Wording { ..dropping(), prompt: "Which lands last?" }, students[..1], [a], [a])
    _ = lesson.play(falling(), students[..1], [a], [a])
    _ = lesson.ask_again(first)
    expect hidden_numbers(lesson, students[0]) == [6, 4, 3, 1]
    lesson.delete_question(first)
    expect hidden_numbers(lesson, students[0]) == [6, 4, 3]
  })
}

fn hidden_numbers(lesson: Lesson, student: TestClient) -> List<Int> {
  listed = student.send(Server.answering.earlier(lesson.class_id))
  listed.filter(it => it.correct is none).map(it => it.number)
}

test "a repeat that's taken back and then asked hides the earlier results until it closes" {
  play(() => {
    lesson = Lesson()
    students = lesson.enroll_all(["Ann", "Bo"])
    (ann, first) = (copy students[0], lesson.play(falling(), students, [a, b], [a, b]))
    lesson.teacher.send(Server.deleting.take_back(lesson.ask_again(first)))
    second = first_draft(lesson)
    lesson.teacher.send(Server.rounds.ask(second))
    (phone, page) = (lesson.student_tab(ann), lesson.student_tab(ann, "/asked/{first}"))

    for round in Round.all {
      answer_all(students, second, round, [a, b])
      expect not is_sent_results(lesson, ann, first)
      expect phone.texts(css(".earlier small")) == [hidden]
      expect page.is_visible("You chose A both times. {hidden}")
      for secret in ["Gravity", "Heavy is faster", `"tally"`] {
        expect not phone.received_text().contains(secret)
          and not page.received_text().contains(secret)
      }

      desk = lesson.teacher_tab("/asked/{first}")
      expect desk.has_text(css(".correct"), "Neither")
      expect desk.texts(css(".bar b")) == ["1", "1", "1", "1", "0", "0"]
      if round is :first { lesson.close_first(second) } else { lesson.close_second(second) }
    }

    expect becomes_true(5s, () => page.is_visible("The answer is B."))
    expect becomes_true(5s, () => phone.is_visible("The answer is B."))
    expect phone.texts(css(".earlier small")) == ["You chose A both times. The answer is B."]
    for tab in [phone, lesson.teacher_tab("/asked/{second}")] {
      expect tab.count(css(".totals")) == 1 and tab.count(css(".repeat, .stuck")) == 0
    }
  })
}

test "a copy with its options in another order hides that wording's results, in that class alone" {
  play(() => {
    lesson = Lesson()
    ann = lesson.enroll("Ann")
    other_id = lesson.teacher.send(Server.classes.start("Mechanics"))
    other = Lesson { ..lesson, class_id: other_id }
    _ = ann.send(Server.roster.join(lesson.teacher.send(Server.classes.taught(other_id)).code))
    (first, second, elsewhere) = (
      lesson.play(falling(), [ann], [a], [b]),
      lesson.play(weighing(), [ann], [a], [b]),
      other.play(falling(), [ann], [a], [b]),
    )

    lesson.teacher.send(Server.planning.duplicate(first))
    (copied, saved) = (first_draft(lesson), falling())
    reordered = Wording { ..saved, options: [saved.options[1], saved.options[2], saved.options[0]] }
    _ = lesson.teacher.send(Server.drafts.update(copied, Edit.of(saved, reordered)))
    lesson.teacher.send(Server.rounds.ask(copied))
    expect not is_sent_results(lesson, ann, first)
    expect is_sent_results(lesson, ann, second) and is_sent_results(other, ann, elsewhere)

    lesson.teacher.send(Server.deleting.take_back(copied))
    expect is_sent_results(lesson, ann, first)
  })
}

// ## What a tab has kept

// Whether it shows anything of the results of a question with this wording.
fn shows_results(tab: BrowserTab, wording: Wording) -> Bool {
  shown = tab.screen()
  for i, option in wording.options {
    secret = if option.is_correct { "The answer is {letter(i)}" } else { option.misunderstanding }
    if shown.contains(secret) { return true }
  }

  shown.contains(wording.explanation)
}

test "Back doesn't show the results that an open question hides, whatever the network does" {
  set_time_limit(2m)
  play(() => {
    lesson = Lesson()
    ann = lesson.enroll("Ann")
    first = lesson.play(falling(), [ann], [a], [b])
    _ = lesson.play(weighing(), [ann], [a], [b])
    phone = lesson.student_tab(ann)
    phone.click("1. Which lands first?")
    expect shows_results(phone, falling())
    phone.click("← Back to the class")
    open = if each(false, true) { lesson.ask(falling()) } else { lesson.ask_again(first) }
    expect becomes_true(5s, () => phone.is_visible("A: The brick"))

    if each(false, true) {
      phone.set_network(:late_reply(3s), only: "answering/one")
    } else {
      phone.set_network(:offline)
    }

    phone.back()
    for pause in [0s, 1s, 1m] {
      wait(pause)
      expect phone.is_visible("← Back to the class")
      expect not shows_results(phone, falling()) and phone.count(css(".totals, figure")) == 0
    }

    expect phone.is_visible("You moved from A to B. {hidden}")
    if each(false, true) {
      lesson.teacher.send(Server.deleting.take_back(open))
    } else {
      lesson.run(open, [ann], [b], [b])
    }

    phone.set_network(:ok)
    expect becomes_true(10s, () => phone.is_visible("The answer is B."))
    expect phone.texts(css(".bar b")) == ["1", "0", "0", "1", "0", "0"]
  })
}

test "a tab that has only been told that an answer is hidden goes on hiding it offline" {
  play(() => {
    lesson = Lesson()
    ann = lesson.enroll("Ann")
    first = lesson.play(falling(), [ann], [a], [b])
    _ = lesson.play(titled("And on the Moon?"), [ann], [a], [b])
    phone = lesson.student_tab(ann)
    phone.click("1. Which lands first?")
    _ = lesson.ask_again(first)
    expect becomes_true(5s, () => phone.is_visible("You moved from A to B. {hidden}"))

    phone.set_network(:offline)
    phone.back()
    expect becomes_true(10s, () => phone.texts(css(".earlier small")) == [hidden])
    expect phone.is_visible("And on the Moon?") and phone.is_visible("The answer is B.")
    expect phone.texts(css(".bar b")) == ["1", "0", "0", "1", "0", "0"]
  })
}

// A tab, with how many screens are before and after the present one in its history.
data Visit { tab: BrowserTab, behind: Int = 0, ahead: Int = 0 }

// Follows a link, or presses Back or Forward.
fn Visit.wander(edit self, edit rng: random.Rng) {
  links = @tab.texts(css("main a:not(.class-card), .class-card h2, a.brand"))
  match rng.below(6) {
    0 if @behind > 0 => {
      @tab.back()
      (@behind, @ahead) = (@behind - 1, @ahead + 1)
    }
    1 if @ahead > 0 => {
      @tab.forward()
      (@behind, @ahead) = (@behind + 1, @ahead - 1)
    }
    else => {
      address = @tab.address()
      @tab.click(links[rng.below(links.size)])
      if @tab.address() != address { (@behind, @ahead) = (@behind + 1, 0) }
    }
  }
}

// Looks at every screen in the history with no network, and comes back.
fn Visit.retrace_offline(self, look: fn()) {
  @tab.set_network(:offline)
  for step in 0..2 * (@behind + @ahead) {
    if @behind <= step < 2 * @behind + @ahead { @tab.forward() } else { @tab.back() }
    look()
    wait(500ms)
    look()
  }

  @tab.set_network(:ok)
}

test "wherever a student has been, a tab that has heard of an open question hides its results" {
  set_time_limit(5m)
  var rng = random.new(each(0..6))
  play(() => {
    lesson = Lesson()
    (ann, wordings) = (lesson.enroll("Ann"), [falling(), weighing()])
    for wording in wordings { _ = lesson.play(wording, [ann], [a], [b]) }
    var visit = Visit { tab: lesson.student_tab(ann) }
    tab = visit.tab

    for _ in 0..4 {
      for _ in 0..3 { visit.wander(edit rng) }
      wording = wordings[rng.below(2)]
      id = lesson.ask(wording)
      loop {
        wait(2s)
        if tab.screen().contains(hidden) or tab.count(css(".options")) > 0 { break }
        visit.wander(edit rng)
      }

      visit.retrace_offline(() => { expect not shows_results(tab, wording) })
      expect_up_to_date(ann, tab)
      if rng.below(2) == 0 {
        lesson.teacher.send(Server.deleting.take_back(id))
      } else {
        lesson.run(id, [ann], [a], [b])
      }

      expect_up_to_date(ann, tab)
    }
  })
}

// Online, a tab comes to show what a new one does, and so hides no more than that.
fn expect_up_to_date(person: TestClient, tab: BrowserTab) {
  fresh = person.open_tab(tab.address())
  expect becomes_true(10s, () => tab.screen() == fresh.screen())
  fresh.close()
  wait(1s)
}

test "Back doesn't put an open question's results on the projector" {
  play(() => {
    lesson = Lesson()
    first = lesson.play(falling(), [lesson.enroll("Ann")], [a], [b])
    wall = lesson.projector_tab()
    expect shows_results(wall, falling())
    wall.click("Leave the projector view")
    open = lesson.ask_again(first)
    expect becomes_true(5s, () => wall.count(css(".open-question")) == 1)
    wall.set_network(:offline)
    wall.back()
    expect becomes_true(10s, () => wall.count(css(".projector")) == 1)
    expect not shows_results(wall, falling())

    lesson.teacher.send(Server.deleting.take_back(open))
    wall.set_network(:ok)
    expect becomes_true(10s, () => shows_results(wall, falling()))
  })
}

test "a student who is removed and let back in is no nearer to an open question's answer" {
  play(() => {
    lesson = Lesson()
    ann = lesson.enroll("Ann")
    first = lesson.play(falling(), [ann], [a], [b])
    phone = lesson.student_tab(ann, "/asked/{first}")
    phone.click("← Back to the class")
    _ = lesson.ask_again(first)
    expect becomes_true(5s, () => phone.is_visible("A: The brick"))
    lesson.remove("Ann")
    expect becomes_true(5s, () => phone.is_visible("Go to your classes"))
    wait(5s)
    expect not phone.is_visible("Dismiss")

    lesson.let_back_in("Ann")
    wait(5s)
    phone.set_network(:offline)
    phone.back()
    expect phone.is_visible("You moved from A to B. {hidden}")
  })
}

test "offline, a tab still shows the results of another wording, and of another class" {
  play(() => {
    (lesson, other) = (Lesson(), Lesson("Tom"))
    ann = lesson.enroll("Ann")
    _ = ann.send(Server.roster.join(other.code))
    _ = (lesson.play(weighing(), [ann], [a], [b]), other.play(falling(), [ann], [a], [b]))
    phone = other.student_tab(ann)
    phone.click("Answer, Argue, Answer Again")
    phone.click(css(".class-card[href$='{lesson.class_id}']"))
    _ = lesson.ask(falling())
    expect becomes_true(5s, () => phone.is_visible("A: The brick"))
    phone.set_network(:offline)
    expect shows_results(phone, weighing())
    phone.back()
    phone.back()
    expect becomes_true(5s, () => shows_results(phone, falling()))
  })
}
