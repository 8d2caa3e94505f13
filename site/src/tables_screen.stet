// A teacher's screen for a class's tables, and who sits at each.
import calls
import editing { Draft }
import icons { Icon }
import widgets/dialog
import widgets/menus { Menu, MenuItem, RadioItem }
import ../../src/seating { Sitter }
import ../../src/tables { Table }
import ./class_layout { ClassLayout }
import ./layout { Field }
import ./rename_dialog { RenameDialog }

view TablesScreen(class_id: Text) at "/teach/{class_id}/tables" in ClassLayout {
  live listed = await Server.tables.list(class_id)
  live students = await Server.seating.list(class_id)
  var renaming_id: Text? = none

  <form
    class="row new-table"
    on.submit={
      _ = await Server.tables.add(class_id, form)
      form.reset()
    }
  >
    <div>
      <input
        name="name"
        aria-label="New table's name"
        placeholder="A table's name, such as Window"
        required
        autocomplete="off"
      />
    </div>
    <button class="primary">"Add table"</button>
  </form>
  if @listed.is_empty() {
    <p class="muted">"Add the room's tables, and students can argue where they sit."</p>
  }
  <ul class="tables">
    for table in @listed {
      <li class="card">
        <header>
          <h2>{table.name}</h2>
          <TableMenu class_id={class_id} table={table} on.rename={@renaming_id = table.id}/>
        </header>
        <Sitters class_id={class_id} listed={@listed} students={@students} table_id={table.id}/>
      </li>
    }
    if not @students.is_empty() {
      <li class="card unseated">
        <header><h3>"No table"</h3></header>
        <Sitters class_id={class_id} listed={@listed} students={@students} table_id={none}/>
      </li>
    }
  </ul>
  if @listed.first_where(it => it.id == @renaming_id) is some(table) {
    <RenameTable class_id={class_id} table={table} on.close={@renaming_id = none}/>
  }
}

// Those of the students who sit at this table, or at none.
view Sitters(class_id: Text, listed: List<Table>, students: List<Sitter>, table_id: Text?) {
  live here = students.filter(student => student.table_id == table_id)

  if @here.is_empty() { <p class="muted">"Nobody"</p> }
  for student in @here {
    <Menu class="ghost sitter" aria-label="Move {student.name}">
      view label() {
        <span>{student.name}</span> <Icon name={icons.chevron_down}/>
      }
      for table in listed {
        <RadioItem checked={table_id == table.id} on.click={seat(class_id, student.id, table.id)}>
          {table.name}
        </RadioItem>
      }
      <RadioItem checked={table_id is none} on.click={seat(class_id, student.id, none)}>
        "No table"
      </RadioItem>
    </Menu>
  }
}

view TableMenu(class_id: Text, table: Table, on.rename) {
  live decision = calls.deciding_on(table)

  <Menu class="ghost icon small" aria-label="More for {table.name}">
    view label() { <Icon name={icons.ellipsis}/> }
    <MenuItem on.click={on.rename()}>"Rename"</MenuItem>
    <MenuItem
      on.click={
        if await dialog.confirm(
          "Delete {table.name}?",
          "Its students will have no table. Groups that have been made won't change.",
          accept: "Delete it",
          is_destructive: true,
        ) {
          delete(class_id, @decision.seen)
        }
      }
    >
      "Delete"
    </MenuItem>
  </Menu>
}

// These aren't in the views, since those may have gone by the time they've finished.

// These wait their turn, so that a student who is moved twice ends at the table that was chosen
// last.
action seat(class_id: Text, student_id: Text, table_id: Text?) {
  queue if running

  await Server.seating.seat(class_id, student_id, table_id)
}

// Each press has been confirmed, and none depends on another, so each is sent.
action delete(class_id: Text, seen: calls.Seen<Table>) {
  overlap if running

  await Server.tables.delete(class_id, seen)
}

view RenameTable(class_id: Text, table: Table, on.close) {
  var draft = Draft.of(table.name)

  <RenameDialog
    label="Rename a table"
    edits={edit @draft}
    key={table.id}
    on.submit={
      await Server.tables.rename(class_id, table.id, form)
      await on.close()
    }
    on.close={on.close()}
  >
    <h2>"Rename {table.name}"</h2>
    <p>"Groups that have been made will keep the old name."</p>
    view field() {
      <Field label="Name" value={edit @draft} required autofocus autocomplete="off"/>
    }
  </RenameDialog>
}
