import calls { Seen }
import tasks
import test_tabs { css }
import server/scenarios { becomes_true }
import ./account { joined, signed_in }
import ./deleting { ClassHeading }
import ./lesson { Lesson }
import ./main { play }
import ./roster

with scenarios

test "students choose tables on their pages, and the teacher sees and changes that" with test_tabs {
  play(() => {
    lesson = Lesson()
    students = lesson.enroll_all(["cy", "Ann", "Di", "Bo"])
    (phone, desk) = (lesson.student_tab(students[0]), lesson.teacher_tab("/tables"))
    expect not phone.is_visible("Your table")
    lesson.add_tables(["Window", "Door"])
    lesson.seat(["Ann", "Di"], "Door")
    expect becomes_true(2s, () => phone.is_visible("Your table"))

    phone.type("Your table", "Door")
    expect becomes_true(2s, () => desk.texts(css(".sitter")) == ["Ann", "cy", "Di", "Bo"])
    expect desk.texts(css(".tables > li")) == ["Window Nobody", "Door Ann cy Di", "No table Bo"]

    desk.click("Move cy")
    desk.click(css("[role=menuitemradio]", text: "Window"))
    desk.click("Move Di")
    desk.click(css("[role=menuitemradio]", text: "No table"))
    expect desk.texts(css(".tables > li")) == ["Window cy", "Door Ann", "No table Bo Di"]
    expect becomes_true(2s, () => phone.value("Your table") == lesson.table("Window").id)

    phone.type("Your table", "No table")
    expect lesson.seats() == ["Ann: Door", "Bo", "cy", "Di"]
  })
}

test "deleting a table leaves just its students with none, and a class's seats go with it" {
  play(() => {
    lesson = Lesson()
    students = lesson.enroll_all(["Ann", "Bo", "Cy"])
    lesson.add_tables(["Window", "Door"])
    lesson.seat(["Ann", "Cy"], "Door")
    lesson.seat(["Bo"], "Window")
    lesson.delete_table("Door")
    lesson.add_tables(["Door"])
    expect lesson.seats() == ["Ann", "Bo: Window", "Cy"]

    seen = Seen.of(ClassHeading { id: lesson.class_id, name: "Physics" })
    lesson.teacher.send(Server.deleting.delete_class(seen))
    expect students[1].send(Server.seating.own(lesson.class_id)) fails e and e.kind is :not_found
  })
}

test "nobody sits at another class's table, or at one that has been deleted" {
  play(() => {
    (lesson, other) = (Lesson(), Lesson("Otto"))
    ann = lesson.enroll("Ann")
    _ = ann.send(Server.roster.join(other.code))
    lesson.add_tables(["Window", "Door"])
    other.add_tables(["Easel"])
    lesson.seat(["Ann"], "Window")
    ids = [copy lesson.table("Door").id, copy other.table("Easel").id]
    lesson.delete_table("Door")
    for id in ids {
      expect ann.send(Server.seating.sit(lesson.class_id, id)) fails e
        and e.message == "That table has been deleted, or isn't in this class."
      expect lesson.teacher.send(
        Server.seating.seat(lesson.class_id, lesson.id_of("Ann"), id)
      ) fails e and e.kind is :not_found
    }

    expect lesson.seats() == ["Ann: Window"] and other.seats() == ["Ann"]
  })
}

test "nobody but a student and their teacher changes their seat" {
  play(() => {
    (lesson, other) = (Lesson(), Lesson("Otto"))
    students = lesson.enroll_all(["Ann", "Bo"])
    lesson.add_tables(["Window", "Door"])
    lesson.seat(["Ann"], "Window")
    (ann_id, door) = (lesson.id_of("Ann"), lesson.table("Door"))
    for caller in [copy students[1], copy other.teacher, signed_in("admin")] {
      for class_id in [copy lesson.class_id, copy other.class_id] {
        for table_id in [some(copy door.id), none] {
          expect caller.send(Server.seating.seat(class_id, ann_id, table_id)) fails e
            and e.kind is :not_found
        }
      }
    }

    for outsider in [joined("Mal"), copy lesson.teacher] {
      expect outsider.send(Server.seating.sit(lesson.class_id, door.id)) fails e
        and e.kind is :not_found
    }

    expect lesson.seats() == ["Ann: Window", "Bo"]
  })
}

test "a removed student can't take a seat, and has none when they're let back in" {
  play(() => {
    lesson = Lesson()
    ann = lesson.enroll("Ann")
    lesson.add_tables(["Window"])
    window = lesson.table("Window")
    ann.send(Server.seating.sit(lesson.class_id, window.id))

    // A second press of "Let back in" mustn't cost them their seat.
    lesson.let_back_in("Ann")
    expect lesson.seats() == ["Ann: Window"]

    lesson.remove("Ann")
    expect lesson.seats().is_empty()
    expect ann.send(Server.seating.sit(lesson.class_id, window.id)) fails e and e.kind is :not_found
    expect lesson.seat(["Ann"], "Window") fails e
      and e.message == "That student has been removed. Let them back in first."
    lesson.let_back_in("Ann")
    expect lesson.seats() == ["Ann"]
  })
}

test "when students race with a table's deletion and their own removal, no seat is left over" {
  set_time_limit(2m)
  play(() => {
    lesson = Lesson()
    students = lesson.enroll_all(["Ann", "Bo"])
    lesson.add_tables(["Window", "Door"])
    (class_id, bo_id, listed) = (lesson.class_id, lesson.id_of("Bo"), lesson.tables())
    simulate(only: [], () => {
      replies = tasks.map_index(4, i => match i {
        2 => lesson.teacher.post_call(Server.tables.delete(class_id, Seen.of(listed[0])))
        3 => lesson.teacher.post_call(Server.roster.set_removed(class_id, bo_id, true))
        else => students[i].post_call(Server.seating.sit(class_id, listed[i].id))
      })

      expect replies.map(it => it.status()) is [200 | 404, 200 | 404, 200, 200]
      lesson.let_back_in("Bo")
      expect lesson.seats() == ["Ann", "Bo"]
    })
  })
}
