import tasks
import test_tabs { css }
import server/scenarios
import ./account { joined }
import ./discussion
import ./lesson { Lesson, a, answer_all, b, falling }
import ./main { play }
import ./roster
import ./state { UserName }

with scenarios

test "namesakes are numbered as they join, in that class alone" with test_tabs {
  play(() => {
    lesson = Lesson()
    students = lesson.enroll_namesakes(["Sam", "Sam", "SAM"])
    expect lesson.names() == ["Sam", "Sam (2)", "SAM (3)"]
    for i, name in lesson.names() {
      expect lesson.student_tab(students[i]).is_visible("You go by {name}")
    }

    second = students[1]
    _ = second.send(Server.roster.join(lesson.code))
    expect lesson.names() == ["Sam", "Sam (2)", "SAM (3)"]

    other = Lesson("Otto")
    _ = second.send(Server.roster.join(other.code))
    expect other.names() == ["Sam"] and other.student_tab(second).is_visible("You go by Sam")
    expect second.send(Server.account.my_name()) == "Sam"
  })
}

test "namesakes are told apart on every screen of a lesson" with test_tabs {
  play(() => {
    lesson = Lesson()
    (students, id) = (lesson.enroll_namesakes(["Sam", "Sam", "Ann"]), lesson.ask(falling()))
    expect lesson.teacher_tab("/asked/{id}").is_visible("Waiting for Ann, Sam, Sam (2)")
    answer_all(students, id, :first, [b, a, b])
    lesson.close_first(id)
    students[1].send(Server.discussion.send(id, "Why?"))

    for i, partners in ["Sam (2) and Ann", "Sam and Ann", "Sam and Sam (2)"] {
      phone = lesson.student_tab(students[i])
      expect phone.is_visible("Talk it over with {partners}")
      expect phone.texts(css(".messages small")) == ["Sam (2)"]
    }

    wall = lesson.teacher.open_tab("/projector/{lesson.class_id}")
    expect wall.texts(css(".groups span")) == ["Sam, Sam (2), Ann"]
    desk = lesson.teacher_tab("/asked/{id}")
    expect desk.texts(css(".member > :first-child")) == ["Sam", "Sam (2)", "Ann"]
  })
}

test "the report says which namesake a misunderstanding persists in" with test_tabs {
  play(() => {
    lesson = Lesson()
    students = lesson.enroll_namesakes(["Sam", "Sam", "Ann"])
    for _ in 0..2 { _ = lesson.play(falling(), students, [a, a, b], [b, a, b]) }
    expect lesson.teacher_tab("/misunderstandings").texts(css(".holders li")) == ["Sam (2) Q1, Q2"]
  })
}

test "a removed student's name stays taken, and is theirs when they're let back in" {
  play(() => {
    lesson = Lesson()
    _ = lesson.enroll_namesakes(["Bo (2)", "Bo"])
    lesson.remove("Bo")
    _ = lesson.enroll_namesakes(["Bo"])
    expect lesson.names() == ["Bo (2)", "Bo", "Bo (3)"]
    lesson.teacher.send(Server.roster.set_removed(lesson.class_id, lesson.id_of("Bo"), false))
    expect lesson.names() == ["Bo (2)", "Bo", "Bo (3)"]
  })
}

test "two accounts with the same longest name join at the same moment" {
  set_time_limit(2m)
  play(() => {
    (lesson, name) = (Lesson(), "é".repeat(100))
    twins = [joined("one", name), joined("two", name)]
    simulate(only: [], () => {
      replies = tasks.map(twins, twin => twin.post_call(Server.roster.join(lesson.code)))
      expect replies.map(reply => reply.status()) == [200, 200]
      expect lesson.names().sorted() == [copy name, "{name} (2)"]
    })
  })
}

test "the store wouldn't take an alike name in the same class" {
  var db = State {}
  db.student_names.insert(("physics", "one"), "Sam K")
  expect db.student_names.has_conflict(("physics", "two"), " sam  k ")
  expect not db.student_names.has_conflict(("art", "two"), "Sam K")
}

test "in a saved class, only namesakes are numbered, and removed students are named too" {
  var db = State {}
  for i, name in ["Sam", "sam", "Sam (2)", "Ann"] {
    db.names.insert("s{i}", UserName(name))
    db.students.insert(("physics", "s{i}"), if i == 0 { :removed } else { :enrolled })
  }

  name_saved_class(edit db, "physics")
  expect db.student_names.all().values() == ["Sam", "sam (3)", "Sam (2)", "Ann"]
}
