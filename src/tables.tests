import tasks
import test_tabs { BrowserTab, css }
import server/scenarios
import ./account { signed_in }
import ./lesson { Lesson }
import ./main { play }
import ./rename_dialog { submit_name }

with scenarios

fn names(lesson: Lesson) -> List<Text> { lesson.tables().map(it => Text(it.name)) }

fn add_on(desk: BrowserTab, name: Str) {
  desk.type("New table's name", name)
  desk.click("Add table")
}

test "a teacher adds, renames and deletes tables, which stay in the order added" with test_tabs {
  play(() => {
    lesson = Lesson()
    desk = lesson.teacher_tab()
    desk.click("Tables")
    expect desk.is_visible("Add the room's tables, and students can argue where they sit.")
    for name in ["Window", "Door", "Back"] { add_on(desk, name) }
    expect desk.texts(css(".tables h2")) == ["Window", "Door", "Back"]

    desk.click("More for Window")
    desk.click("Rename")
    submit_name(desk, "Front")
    desk.click("More for Door")
    desk.click("Delete")
    desk.click("Delete it")
    add_on(desk, "Door")
    expect desk.texts(css(".tables h2")) == ["Front", "Back", "Door"]
  })
}

test "a table's name that's taken, blank or too long is refused, with the reason" with test_tabs {
  play(() => {
    lesson = Lesson()
    lesson.add_tables(["Window", "Back  row"])
    desk = lesson.teacher_tab("/tables")
    refusals: List<(Text, Text)> = [
      (" window ", "There's already a table named “Window”."),
      (" ", "Enter a name of up to 40 characters."),
      ("é".repeat(41), "Enter a name of up to 40 characters."),
    ]

    for (name, reason) in refusals {
      add_on(desk, name)
      expect desk.is_visible(reason) and names(lesson) == ["Window", "Back  row"]
    }

    add_on(desk, "é".repeat(40))
    desk.click("More for Window")
    desk.click("Rename")
    submit_name(desk, "back row")
    expect desk.has_text(css("dialog"), "There's already a table named “Back")
    submit_name(desk, "WINDOW")
    expect names(lesson) == ["WINDOW", "Back  row", "é".repeat(40)]
  })
}

test "a class has up to 100 tables, whatever other classes have" {
  play(() => {
    (lesson, other) = (Lesson(), Lesson("Otto"))
    hundred = List.filled_by(100, i => "Table {100 - i}")
    lesson.add_tables(hundred.map(name => name[..]))
    expect lesson.add_tables(["One more"]) fails e
      and e.message == "A class can have up to 100 tables. Delete one first."
    expect names(lesson) == hundred
    other.add_tables(["Table 1"])
  })
}

test "nobody but the class's teacher adds, renames or deletes a table" {
  play(() => {
    (lesson, other) = (Lesson(), Lesson("Otto"))
    lesson.add_tables(["Window"])
    (window, change) = (lesson.table("Window"), Edit<TableName>.of("Window", "Mine"))
    for caller in [lesson.enroll("Ann"), copy other.teacher, signed_in("admin")] {
      expect caller.send(Server.tables.add(lesson.class_id, "Mine")) fails e
        and e.kind is :not_found
      for class_id in [copy lesson.class_id, copy other.class_id] {
        expect caller.send(Server.tables.rename(class_id, window.id, change)) fails e
          and e.kind is :not_found
        expect caller.send(Server.tables.delete(class_id, Seen.of(window))) fails e
          and e.kind is :not_found
      }
    }

    expect names(lesson) == ["Window"] and names(other).is_empty()
  })
}

test "when two screens race for a table's name, just one of them gets it" {
  play(() => {
    lesson = Lesson()
    lesson.add_tables(["Door"])
    (door, change) = (lesson.table("Door"), Edit<TableName>.of("Door", "window"))
    simulate(only: [], () => {
      statuses = tasks.map_index(2, i => {
        if i == 0 {
          return lesson.teacher.post_call(Server.tables.add(lesson.class_id, "Window")).status()
        }

        lesson.teacher.post_call(Server.tables.rename(lesson.class_id, door.id, change)).status()
      })

      expect (statuses.map(it => it == 200), names(lesson)) is ([true, false], ["Door", "Window"])
        | ([false, true], ["window"])
    })
  })
}
