// A teacher's list of the students in a class.
import editing { Draft }
import extra/data_table { DataTable }
import widgets/dialog
import ../../src/roster { Student }
import ./class_layout { ClassLayout }
import ./layout { Field }
import ./rename_dialog { RenameDialog }

view StudentsScreen(class_id: Text) at "/teach/{class_id}/students" in ClassLayout {
  live everyone = await Server.roster.list(class_id)
  live removed = @everyone.filter(student => student.is_removed)
  live columns = [
    data_table.column("name", "Student", cell_class: "wrap"),
    data_table.column("answered", "Answered twice"),
    data_table.column("right_at_first", "Right at first"),
    data_table.column("right_after", "Right after arguing"),
    data_table.column("persistent", "Keeps ending on", cell_class: "wrap"),
    data_table.actions_column("Actions", width: 190),
  ]
  live table = data_table.table(
    @everyone.filter(student => not student.is_removed),
    student => student.id,
    @columns,
    default_sort: "name",
  )
  var renaming_id: Text? = none

  <DataTable
    table={@table}
    label="Students"
    empty="Nobody has joined yet. Give your students the code above."
  >
    view cell(student, field) {
      match field {
        "actions" => {
          <RenameButton student={student} on.press={@renaming_id = student.id}/>
          <RemoveButton class_id={class_id} student={student}/>
        }
        "name" => <span class="student-name">{student.name}</span>
        "persistent" => "{student.persistent.join(" · ")}"
        else => "{@table.cell_text(student, field)}"
      }
    }
  </DataTable>
  if not @removed.is_empty() {
    <section>
      <h2>"Removed"</h2>
      <ul class="list">
        for student in @removed {
          <li>
            <div>{student.name}</div>
            <RenameButton student={student} on.press={@renaming_id = student.id}/>
            <button
              class="small"
              aria-label="Let {student.name} back in"
              on.click={await Server.roster.set_removed(class_id, student.id, false)}
            >
              "Let back in"
            </button>
          </li>
        }
      </ul>
    </section>
  }
  if @everyone.first_where(it => it.id == @renaming_id) is some(student) {
    <RenameStudent class_id={class_id} student={student} on.close={@renaming_id = none}/>
  }
}

view RenameButton(student: Student, on.press) {
  <button class="ghost small" aria-label="Rename {student.name}" on.click={on.press()}>
    "Rename"
  </button>
}

view RenameStudent(class_id: Text, student: Student, on.close) {
  var draft = Draft.of(student.name)

  <RenameDialog
    label="Rename a student"
    edits={edit @draft}
    key={student.id}
    on.submit={
      await Server.roster.rename(class_id, student.id, form)
      await on.close()
    }
    on.close={on.close()}
  >
    <h2 class="student-name">"Rename {student.name}"</h2>
    <p>"This class will use the new name, for past questions too. Their account won't change."</p>
    view field() {
      <Field label="Name" value={edit @draft} required autofocus autocomplete="off"/>
    }
  </RenameDialog>
}

view RemoveButton(class_id: Text, student: Student) {
  <button
    class="ghost small"
    aria-label="Remove {student.name}"
    on.click={
      detail = "They won't see this class or be able to join it, unless you let them back in."
      if await dialog.confirm(
        "Remove {student.name}?",
        detail,
        accept: "Remove",
        is_destructive: true,
      ) {
        await Server.roster.set_removed(class_id, student.id, true)
      }
    }
  >
    "Remove"
  </button>
}
