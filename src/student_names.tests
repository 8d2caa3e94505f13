import calls { Edit }
import tasks
import test_tabs { BrowserTab, css }
import server/scenarios { becomes_true, kill, start }
import ./account { joined, signed_in }
import ./discussion
import ./lesson { Lesson, a, answer_all, b, falling }
import ./main { play }
import ./misunderstandings
import ./progress
import ./rename_dialog { submit_name }
import ./roster
import ./state { UserName }

with scenarios

test "namesakes are numbered as they join, in that class alone" with test_tabs {
  play(() => {
    lesson = Lesson()
    students = lesson.enroll_namesakes(["Sam", "Sam", "SAM"])
    expect lesson.names() == ["Sam", "Sam (2)", "SAM (3)"]
    for i, name in lesson.names() {
      expect lesson.student_tab(students[i]).is_visible("You go by {name}")
    }

    second = students[1]
    _ = second.send(Server.roster.join(lesson.code))
    expect lesson.names() == ["Sam", "Sam (2)", "SAM (3)"]

    other = Lesson("Otto")
    _ = second.send(Server.roster.join(other.code))
    expect other.names() == ["Sam"] and other.student_tab(second).is_visible("You go by Sam")
    expect second.send(Server.account.my_name()) == "Sam"
  })
}

test "namesakes are told apart on every screen of a lesson" with test_tabs {
  play(() => {
    lesson = Lesson()
    (students, id) = (lesson.enroll_namesakes(["Sam", "Sam", "Ann"]), lesson.ask(falling()))
    expect lesson.teacher_tab("/asked/{id}").is_visible("Waiting for Ann, Sam, Sam (2)")
    answer_all(students, id, :first, [b, a, b])
    lesson.close_first(id)
    students[1].send(Server.discussion.send(id, "Why?"))

    for i, partners in ["Sam (2) and Ann", "Sam and Ann", "Sam and Sam (2)"] {
      phone = lesson.student_tab(students[i])
      expect phone.is_visible("Talk it over with {partners}")
      expect phone.texts(css(".messages small")) == ["Sam (2)"]
    }

    wall = lesson.projector_tab()
    expect wall.texts(css(".groups span")) == ["Sam, Sam (2), Ann"]
    desk = lesson.teacher_tab("/asked/{id}")
    expect desk.texts(css(".member > :first-child")) == ["Sam", "Sam (2)", "Ann"]
  })
}

test "the report says which namesake a misunderstanding persists in" with test_tabs {
  play(() => {
    lesson = Lesson()
    students = lesson.enroll_namesakes(["Sam", "Sam", "Ann"])
    for _ in 0..2 { _ = lesson.play(falling(), students, [a, a, b], [b, a, b]) }
    expect lesson.teacher_tab("/misunderstandings").texts(css(".holders li")) == ["Sam (2) Q1, Q2"]
  })
}

test "a removed student's name stays taken, and is theirs when they're let back in" {
  play(() => {
    lesson = Lesson()
    _ = lesson.enroll_namesakes(["Bo (2)", "Bo"])
    lesson.remove("Bo")
    _ = lesson.enroll_namesakes(["Bo"])
    expect lesson.names() == ["Bo (2)", "Bo", "Bo (3)"]
    lesson.let_back_in("Bo")
    expect lesson.names() == ["Bo (2)", "Bo", "Bo (3)"]
  })
}

test "two accounts with the same longest name join at the same moment" {
  set_time_limit(2m)
  play(() => {
    (lesson, name) = (Lesson(), "é".repeat(100))
    twins = [joined("one", name), joined("two", name)]
    simulate(only: [], () => {
      replies = tasks.map(twins, twin => twin.post_call(Server.roster.join(lesson.code)))
      expect replies.map(reply => reply.status()) == [200, 200]
      expect lesson.names().sorted() == [copy name, "{name} (2)"]
    })
  })
}

test "the store wouldn't take an alike name in the same class" {
  var db = State {}
  db.student_names.insert(("physics", "one"), "Sam K")
  expect db.student_names.has_conflict(("physics", "two"), " sam  k ")
  expect not db.student_names.has_conflict(("art", "two"), "Sam K")
}

test "in a saved class, only namesakes are numbered, and removed students are named too" {
  var db = State {}
  for i, name in ["Sam", "sam", "Sam (2)", "Ann"] {
    db.names.insert("s{i}", UserName(name))
    db.students.insert(("physics", "s{i}"), if i == 0 { :removed } else { :enrolled })
  }

  name_saved_class(edit db, "physics")
  expect db.student_names.all().values() == ["Sam", "sam (3)", "Sam (2)", "Ann"]
}

test "each list has its own order of names" with test_tabs {
  play(() => {
    lesson = Lesson()
    _ = lesson.enroll_namesakes(["Zoe", "ann", "Émile", "Bo"])
    lesson.add_tables(["Window"])
    id = lesson.ask(falling())
    expect lesson.teacher_tab("/asked/{id}").is_visible("Waiting for Bo, Zoe, ann, Émile")
    expect lesson.teacher_tab("/tables").texts(css(".sitter")) == ["ann", "Bo", "Zoe", "Émile"]
    expect lesson.teacher_tab("/students").texts(css(".student-name"))
      == ["ann", "Bo", "Émile", "Zoe"]
  })
}

// ## Renaming

test "a new name shows in past questions, changes nothing else, and outlasts a restart"
    with test_tabs {
  play(() => {
    lesson = Lesson()
    (students, id) = (lesson.enroll_namesakes(["Sam", "Sam", "Ann"]), lesson.ask(falling()))
    other = Lesson("Otto")
    _ = students[1].send(Server.roster.join(other.code))
    answer_all(students, id, :first, [a, a, b])
    lesson.close_first(id)
    students[1].send(Server.discussion.send(id, "Why?"))
    answer_all(students, id, :second, [b, a, b])
    lesson.close_second(id)
    _ = lesson.play(falling(), students, [a, a, b], [b, a, b])

    var report = lesson.teacher.send(Server.misunderstandings.report(lesson.class_id))
    var shown = lesson.teacher.send(Server.progress.one(id))
    report[0].holders[0].name = "Sam K"
    shown.groups[0].members[1].name = "Sam K"

    desk = lesson.teacher_tab("/students")
    desk.click("Rename Sam (2)")
    submit_name(desk, "Sam K")
    expect desk.is_visible("Remove Sam K") and not desk.is_visible("Cancel")
    if each(false, true) {
      kill()
      start([])
    }

    expect lesson.teacher.send(Server.misunderstandings.report(lesson.class_id)) == report
    expect lesson.teacher.send(Server.progress.one(id)) == shown
    expect students[0].send(Server.discussion.messages(id, 1))[0].author == "Sam K"
    expect students[1].send(Server.account.my_name()) == "Sam" and other.names() == ["Sam"]
  })
}

test "a name that's taken, blank or too long is refused, with the reason" with test_tabs {
  play(() => {
    lesson = Lesson()
    _ = lesson.enroll_namesakes(["Sam K", "Ann", "Rex"])
    lesson.remove("Rex")
    desk = lesson.teacher_tab("/students")
    desk.click("Rename Ann")
    refusals: List<(Text, Text)> = [
      (" sam  k ", "Another student already goes by “Sam K”."),
      (" ", "Enter a name of up to 100 characters."),
      ("REX", "A removed student already goes by “Rex”."),
      ("n".repeat(101), "Enter a name of up to 100 characters."),
    ]

    for (name, reason) in refusals {
      submit_name(desk, name)
      expect desk.is_visible(reason) and lesson.names() == ["Sam K", "Ann", "Rex"]
    }

    desk.click("Cancel")
    desk.click("Rename Sam K")
    expect desk.value("Name") == "Sam K"
    submit_name(desk, "SAM K")
    desk.click("Rename Rex")
    submit_name(desk, "Rex T")
    expect lesson.names() == ["SAM K", "Ann", "Rex T"] and desk.is_visible("Let Rex T back in")
  })
}

test "a numbered name of over 100 characters is changed while a question is open" with test_tabs {
  play(() => {
    (lesson, long, other) = (Lesson(), "é".repeat(100), "ü".repeat(100))
    (students, id) = (lesson.enroll_namesakes([long, long]), lesson.ask(falling()))
    answer_all(students, id, :first, [a, b])
    (desk, phone) = (lesson.teacher_tab("/students"), lesson.student_tab(students[1]))
    desk.click("Rename {long} (2)")
    submit_name(desk, other)
    expect becomes_true(2s, () => phone.is_visible("You go by {other}"))
    expect lesson.seen_by(students[1]).first == b
  })
}

test "nobody but the class's teacher renames a student" {
  play(() => {
    (lesson, other) = (Lesson(), Lesson("Otto"))
    students = lesson.enroll_all(["Ann", "Bo"])
    (ann_id, change) = (lesson.id_of("Ann"), Edit<Text>.of("Ann", "Annie"))
    for caller in students + [copy other.teacher, signed_in("admin")] {
      for class_id in [copy lesson.class_id, copy other.class_id] {
        expect caller.send(Server.roster.rename(class_id, ann_id, change)) fails e
          and e.kind is :not_found
      }
    }

    expect lesson.names() == ["Ann", "Bo"] and other.names().is_empty()
  })
}

test "when two renames and a newcomer race for a name, just one of them gets it" {
  set_time_limit(2m)
  play(() => {
    (lesson, old_names) = (Lesson(), ["Ann", "Bo"])
    _ = lesson.enroll_all(old_names)
    (ids, sam) = (old_names.map(name => lesson.id_of(name)), joined("Sam"))
    simulate(only: [], () => {
      replies = tasks.map_index(3, i => {
        if i == 2 { return sam.post_call(Server.roster.join(lesson.code)) }
        change = Edit<Text>.of(old_names[i], "sam")
        lesson.teacher.post_call(Server.roster.rename(lesson.class_id, ids[i], change))
      })

      expect (replies.map(reply => reply.status() == 200), lesson.names()) is (
        [true, false, true],
        ["sam", "Bo", "Sam (2)"],
      )
        | ([false, true, true], ["Ann", "sam", "Sam (2)"])
        | ([false, false, true], ["Ann", "Bo", "Sam"])
    })
  })
}
