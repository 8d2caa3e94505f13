// The dialog that renames a student, a table or a misunderstanding.
import test_tabs { BrowserTab, css }
import server/scenarios
import ./drafts
import ./lesson { Lesson, falling }
import ./main { play }

with scenarios, test_tabs

// Types a name in the open dialog, and presses its button.
pub fn submit_name(desk: BrowserTab, name: Str) {
  desk.type("Name", name)
  desk.click(css("dialog button", text: "Rename"))
}

test "Cancel and Escape rename nothing, and the dialog next opens with the saved name" {
  (screen, name, presses): (Str, Str, List<Str>) = each(
    ("/students", "Ann", ["Rename Ann"]),
    ("/tables", "Window", ["More for Window", "Rename"]),
    ("/misunderstandings", "Heavy is faster", ["Rename Heavy is faster"]),
  )

  play(() => {
    lesson = Lesson()
    _ = (lesson.enroll("Ann"), lesson.write(falling()))
    lesson.add_tables(["Window"])
    desk = lesson.teacher_tab(screen)
    for way_out in ["Cancel", "escape", "Cancel"] {
      for label in presses { desk.click(label) }
      expect desk.value("Name") == name
      desk.type("Name", "Zed")
      if way_out == "Cancel" { desk.click(way_out) } else { desk.press(way_out) }
      expect desk.count(css("dialog[open]")) == 0
    }

    expect lesson.names() == ["Ann"] and lesson.tables().map(it => Text(it.name)) == ["Window"]
    expect lesson.teacher.send(Server.drafts.misunderstandings(lesson.class_id))
      == ["Heavy is faster", "Small is faster"]
  })
}
