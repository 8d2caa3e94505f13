// A teacher's list of the students in a class.
import extra/data_table { DataTable }
import widgets/dialog
import ../../src/roster { Student }
import ./class_layout { ClassLayout }

view StudentsScreen(class_id: Text) at "/teach/{class_id}/students" in ClassLayout {
  live everyone = await Server.roster.list(class_id)
  live removed = @everyone.filter(student => student.is_removed)
  live columns = [
    data_table.column("name", "Student"),
    data_table.column("answered", "Answered twice"),
    data_table.column("right_at_first", "Right at first"),
    data_table.column("right_after", "Right after arguing"),
    data_table.column("persistent", "Keeps ending on", cell_class: "wrap"),
    data_table.actions_column("Remove", width: 110),
  ]
  live table = data_table.table(
    @everyone.filter(student => not student.is_removed),
    student => student.id,
    @columns,
    default_sort: "name",
  )

  <DataTable
    table={@table}
    label="Students"
    empty="Nobody has joined yet. Give your students the code above."
  >
    view cell(student, field) {
      match field {
        "actions" => <RemoveButton class_id={class_id} student={student}/>
        "persistent" => "{student.persistent.join(" · ")}"
        else => "{@table.cell_text(student, field)}"
      }
    }
  </DataTable>
  if not @removed.is_empty() {
    <section>
      <h2>"Removed"</h2>
      <ul class="list">
        for student in @removed {
          <li>
            <div>{student.name}</div>
            <button
              class="small"
              aria-label="Let {student.name} back in"
              on.click={await Server.roster.set_removed(class_id, student.id, false)}
            >
              "Let back in"
            </button>
          </li>
        }
      </ul>
    </section>
  }
}

view RemoveButton(class_id: Text, student: Student) {
  <button
    class="ghost small"
    aria-label="Remove {student.name}"
    on.click={
      detail = "They won't see this class or be able to join it, unless you let them back in."
      if await dialog.confirm(
        "Remove {student.name}?",
        detail,
        accept: "Remove",
        is_destructive: true,
      ) {
        await Server.roster.set_removed(class_id, student.id, true)
      }
    }
  >
    "Remove"
  </button>
}
