// Lessons in a class that has tables.
import calls
import tasks
import test_tabs { BrowserTab, css }
import server/scenarios { TestClient, becomes_true, kill, start, wait }
import ../share/terms { Choice, Way }
import ./deleting
import ./discussion
import ./drafts
import ./lesson { Lesson, a, answer_all, b, c, falling }
import ./main { play }
import ./progress { Forecast }
import ./rounds
import ./seating
import ./tables
import ./wording { Option, Wording }

with scenarios

// Adds each table, and has the students who are named after it join and sit there.
fn seat_class(lesson: Lesson, plan: [(Str, Str)]) -> List<TestClient> {
  plan.flat_map(((table, listed)) => {
    names = listed.words().list()
    students = lesson.enroll_all(names)
    lesson.add_tables([table])
    lesson.seat(names, table)
    students
  })
}

// Asks a question, and closes its first round at tables.
fn argue(lesson: Lesson, students: [TestClient], choices: [Choice?]) -> Text {
  id = lesson.ask(falling())
  answer_all(students, id, :first, choices)
  lesson.close_first(id, :at_tables)
  id
}

fn groups_of(lesson: Lesson, id: Text) -> List<progress.Group> {
  lesson.teacher.send(Server.progress.one(id)).groups
}

// Gives each group as "Door: Ed Flo", or as "-: Ed Flo" if it has no table.
fn described(lesson: Lesson, id: Text) -> List<Text> {
  groups_of(lesson, id).map(group => {
    table = group.table_name else "-"
    names = group.members.map(it => copy it.name).join(" ")
    "{table}: {names}"
  })
}

fn shapes(lesson: Lesson, id: Text) -> List<(Text, Int)> {
  groups_of(lesson, id).map(group => (Text(group.table_name else "-"), Int(group.members.size)))
}

// How many of each group have someone to disagree with.
fn challenged(lesson: Lesson, id: Text) -> List<Int> {
  groups_of(lesson, id).map(group => {
    group.members.count(it => group.members.any(other => other.first != it.first))
  })
}

fn window_and_door(lesson: Lesson) -> List<TestClient> {
  seat_class(lesson, [("Window", "Ann Bo Cy Di"), ("Door", "Ed Flo Gus")])
}

const split_window: List<Choice?> = [a, a, b, b, a, a, a]

test "students argue at their tables, or after a question is taken back, across the room" {
  play(() => {
    lesson = Lesson()
    students = window_and_door(lesson)
    (seats, id) = (lesson.seats(), argue(lesson, students, split_window))
    expect shapes(lesson, id) == [("Window", 2), ("Window", 2), ("Door", 3)]
    expect challenged(lesson, id) == [2, 2, 0] and described(lesson, id)[2] == "Door: Ed Flo Gus"

    lesson.teacher.send(Server.deleting.take_back(id))
    again = copy lesson.teacher.send(Server.drafts.list(lesson.class_id))[0].id
    lesson.teacher.send(Server.rounds.ask(again))
    expect lesson.seats() == seats
    answer_all(students, again, :first, split_window)
    lesson.close_first(again, :whole_room)
    expect shapes(lesson, again).sorted() == [("-", 2), ("-", 2), ("-", 3)]
    expect challenged(lesson, again).sum() == 5
  })
}

test "the teacher's screen follows what each way would give, and closes the round" with test_tabs {
  play(() => {
    lesson = Lesson()
    students = window_and_door(lesson)
    id = lesson.ask(falling())
    desk = lesson.teacher_tab("/asked/{id}")
    expect shows_forecast(desk, "0 of 0", "0 of 0")
      and desk.is_disabled("Close and group at tables")
    answer_all(students, id, :first, split_window)
    expect shows_forecast(desk, "4 of 7", "5 of 7")
    lesson.seat(["Di"], "Door")
    expect shows_forecast(desk, "5 of 7", "5 of 7")
    lesson.seat(["Di"], "Window")
    expect shows_forecast(desk, "4 of 7", "5 of 7")

    wait(1s)
    (button, expected): (Str, Int) =
      each(("Close and group at tables", 4), ("Close and group the whole room", 5))
    desk.click(button)
    expect challenged(lesson, id).sum() == expected and desk.count(css(".forecast")) == 0
    expect desk.count(css(".table-name")) == if expected == 4 { 2 } else { 0 }
  })
}

fn shows_forecast(desk: BrowserTab, at_tables: Str, whole_room: Str) -> Bool {
  expected = ["{at_tables} at tables", "{whole_room} across the whole room"]
  becomes_true(2s, () => desk.texts(css(".forecast p")) == expected)
}

test "the projector closes a round either way, and like a student is sent no figures"
    with test_tabs {
  play(() => {
    lesson = Lesson()
    students = window_and_door(lesson)
    (wall, phone) = (lesson.projector_tab(), lesson.student_tab(students[0]))
    id = lesson.ask(falling())
    answer_all(students, id, :first, split_window)
    expect becomes_true(2s, () => wall.is_visible("7 of 7 have answered"))
    for tab in [wall, phone] {
      received = tab.received_text()
      expect received.contains("The marble")
      expect not [`"forecast":`, `"at_tables":`, `"whole_room":`].any(it => received.contains(it))
    }

    expect lesson.teacher_tab("/asked/{id}").received_text().contains(`"at_tables":4`)
    wait(1s)
    (button, headings): (Str, List<Text>) = each(
      ("Close and group at tables", ["Window", "Door"]),
      ("Close and group the whole room", []),
    )
    wall.click(button)
    expect wall.count(css(".groups li")) == 3 and wall.texts(css(".pools h2")) == headings
  })
}

fn three_tables(lesson: Lesson) -> List<TestClient> {
  seat_class(lesson, [("Window", "Ann Bo Cy"), ("Door", "Di Ed"), ("Back", "Hal Jo")])
}

test "someone who is alone at their table joins the smallest pool, and keeps their seat"
    with test_tabs {
  play(() => {
    lesson = Lesson()
    students = three_tables(lesson)
    id = argue(lesson, students, [a, b, a, a, b, c, none])
    expect described(lesson, id) == ["Window: Ann Bo Cy", "Door: Di Ed Hal"]
    (hal, di) = (lesson.student_tab(students[5]), lesson.student_tab(students[3]))
    expect hal.texts(css(".group-table")) == ["Go to Door for this question"]
    expect di.texts(css(".group-table")) == ["At Door"]
    expect hal.value("Your table") == lesson.table("Back").id
    lesson.close_second(id)

    next = argue(lesson, students, [a, b, none, a, b, c, none])
    expect described(lesson, next) == ["Window: Ann Bo Hal", "Door: Di Ed"]
    expect becomes_true(2s, () => hal.is_visible("Go to Window for this question"))
  })
}

test "the rest are grouped last, with no table, by where they sit as the round closes"
    with test_tabs {
  play(() => {
    lesson = Lesson()
    students = three_tables(lesson) + [lesson.enroll("Ivy")]
    first = argue(lesson, students, [a, b, a, a, b, c, none, a])
    expect described(lesson, first) == ["Window: Ann Bo Cy", "Door: Di Ed", "-: Hal Ivy"]
    hal = lesson.student_tab(students[5])
    expect hal.is_visible("Talk it over with Ivy") and hal.count(css(".group-table")) == 0
    expect lesson.projector_tab().texts(css(".pools h2, .pools li"))
      == ["Window", "1 Ann, Bo, Cy", "Door", "2 Di, Ed", "No table", "3 Hal, Ivy"]
    expect lesson.teacher_tab("/asked/{first}").texts(css("section h3"))
      == ["Window", "Group 1", "Door", "Group 2", "No table", "Group 3"]
    lesson.close_second(first)

    second = argue(lesson, students[5..6], [a])
    expect described(lesson, second).is_empty()
    lesson.close_second(second)

    third = lesson.ask(falling())
    answer_all(students[5..7], third, :first, [a, b])
    lesson.seat(["Jo"], "Door")
    lesson.close_first(third, :at_tables)
    expect described(lesson, third) == ["-: Hal Jo"]
  })
}

test "each table has groups of the same sizes, whatever its students chose" {
  set_time_limit(2m)
  play(() => {
    lesson = Lesson()
    students = seat_class(lesson, [
      ("Window", "Ann Bo Cy Di Ed Flo"),
      ("Door", "Gus Hal Ivy Jo Kit"),
      ("Back", "Lu Mo Ned Oz"),
    ])

    agreed = argue(lesson, students, List.filled(15, a))
    lesson.close_second(agreed)
    split = lesson.ask(falling())
    answer_all(students, split, :first, [a, a, a, a, b, c, a, a, a, a, b, a, a, a, b])
    expect lesson.teacher.send(Server.progress.one(split)).forecast
      == Forecast { answered: 15, at_tables: 11, whole_room: 12 }
    lesson.close_first(split, :at_tables)
    for id in [copy agreed, copy split] {
      expect shapes(lesson, id)
        == [("Window", 3), ("Window", 3), ("Door", 3), ("Door", 2), ("Back", 2), ("Back", 2)]
    }

    expect challenged(lesson, split) is [3, 3, 3, 0, 2, 0] | [3, 3, 3, 0, 0, 2]
  })
}

test "groups and their tables' names stay as they were made" with test_tabs {
  play(() => {
    lesson = Lesson()
    students = window_and_door(lesson)
    id = argue(lesson, students, split_window)
    (made, told) = (described(lesson, id), students.map(it => lesson.seen_by(it).seat))
    expect told.map(it => it?.table_name else "-")
      == ["Window", "Window", "Window", "Window", "Door", "Door", "Door"]

    students[0].send(Server.seating.sit(lesson.class_id, lesson.table("Door").id))
    window = lesson.table("Window")
    _ = lesson.teacher.send(
      Server.tables.rename(lesson.class_id, window.id, calls.Edit.of(window.name, "Front"))
    )
    lesson.delete_table("Door")
    students[4].send(Server.discussion.send(id, "Still here?"))
    expect students[5].send(Server.discussion.messages(id, 3))[0].text == "Still here?"
    expect lesson.student_tab(students[0]).texts(css(".group-table")) == ["At Window"]
    expect lesson.projector_tab().texts(css(".pools h2")) == ["Window", "Door"]

    for step in 0..3 {
      if step == 1 { lesson.close_second(id) }
      if step == 2 {
        kill()
        start([])
      }

      expect described(lesson, id) == made and students.map(it => lesson.seen_by(it).seat) == told
      expect lesson.seats() == ["Ann", "Bo: Front", "Cy: Front", "Di: Front", "Ed", "Flo", "Gus"]
    }

    expect lesson.teacher_tab("/asked/{id}").texts(css(".table-name")) == ["Window", "Door"]
  })
}

fn five_tables_of_six(lesson: Lesson) -> List<TestClient> {
  names = List.filled_by(30, i => "Alexandria Montgomery {i.zero_pad(2)}")
  students = lesson.enroll_namesakes(names.map(name => name[..]))
  for number, sitters in names.chunks(6) {
    table = "The table by the window, in the corner {number}"
    lesson.add_tables([table])
    lesson.seat(sitters.map(name => name[..]), table)
  }

  students
}

test "the teacher's list sets tables side by side where they fit" with test_tabs {
  set_time_limit(5m)
  play(() => {
    lesson = Lesson()
    id = argue(lesson, five_tables_of_six(lesson), List.filled(30, a))
    desk = lesson.teacher_tab("/asked/{id}")
    desk.resize(1280, 800)
    desk.screenshot("tables-wide", whole_page: true)
    (tables, cards) = (desk.bounding_boxes(css(".pool")), desk.bounding_boxes(css(".pool li")))
    expect tables.size == 5 and tables.count(it => it.y == tables[0].y) == 2
    expect cards.size == 10 and cards.count(it => it.y == cards[0].y) == 4

    desk.resize(390, 800)
    desk.screenshot("tables-narrow", whole_page: true)
    expect not desk.overflows_horizontally(css("html"))
    expect desk.bounding_boxes(css(".pool li")).all(it => it.x + it.width <= 390.0)
  })
}

test "five tables of six fit on a projector of 1280 by 800" with test_tabs {
  set_time_limit(5m)
  play(() => {
    lesson = Lesson()
    students = five_tables_of_six(lesson)
    id = lesson.ask(Wording {
      prompt: "A brick and a marble are dropped from a roof at the same moment. ".repeat(3),
      options: List.filled_by(6, i => Option {
        text: "Option {i} is long enough that it takes a second line",
        is_correct: i == 0,
        misunderstanding: "Heavy is faster",
      }),
    })

    answer_all(students, id, :first, List.filled(30, a))
    lesson.close_first(id, :at_tables)
    wall = lesson.projector_tab()
    wall.resize(1280, 800)
    wall.screenshot("projector")
    expect wall.count(css(".pools h2")) == 5 and wall.count(css(".pools li")) == 10
    expect wall.bounding_box(css(".projector")).height <= 800.0
    expect not wall.overflows_horizontally(css(".projector"))

    lesson.close_second(id)
    repeat = lesson.ask_again(id)
    answer_all(students, repeat, :first, List.filled(30, a))
    lesson.close_first(repeat, :at_tables)
    wall.reload()
    wall.screenshot("projector-repeat")
    expect wall.is_visible("Repeat of question 1") and wall.count(css(".pools li")) == 10
    expect wall.bounding_box(css(".projector")).height <= 800.0
  })
}

test "a class whose last table has just been deleted is grouped as a whole" {
  play(() => {
    lesson = Lesson()
    students = seat_class(lesson, [("Window", "Ann Bo Cy")])
    lesson.delete_table("Window")
    expect described(lesson, argue(lesson, students, [a, b, c])) == ["-: Ann Bo Cy"]
  })
}

test "when a move and a rename race with the round's closing, the groups follow one order" {
  set_time_limit(2m)
  play(() => {
    lesson = Lesson()
    students = seat_class(lesson, [("Window", "Ann Bo Cy"), ("Door", "Di Ed")])
    (id, door) = (lesson.ask(falling()), lesson.table("Door"))
    answer_all(students, id, :first, [a, b, a, a, b])
    renaming = Server.tables.rename(lesson.class_id, door.id, calls.Edit.of(door.name, "Exit"))
    simulate(only: [], () => {
      replies = tasks.map_index(3, i => match i {
        0 => students[2].post_call(Server.seating.sit(lesson.class_id, door.id))
        1 => lesson.teacher.post_call(renaming)
        else => lesson.teacher.post_call(Server.rounds.close_first(id, :at_tables))
      })

      expect replies.all(it => it.status() == 200) and lesson.seats().has("Cy: Exit")
      expect described(lesson, id) is ["Window: Ann Bo Cy", "Door: Di Ed" | "Exit: Di Ed"]
        | ["Window: Ann Bo", "Door: Cy Di Ed" | "Exit: Cy Di Ed"]
    })
  })
}
