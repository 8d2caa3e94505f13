// A teacher's screen for a class's tables.
import calls
import editing { Draft }
import icons { Icon }
import widgets/dialog
import widgets/menus { Menu, MenuItem }
import ../../src/tables { Table }
import ./class_layout { ClassLayout }
import ./layout { Field }

view TablesScreen(class_id: Text) at "/teach/{class_id}/tables" in ClassLayout {
  live listed = await Server.tables.list(class_id)
  var renaming_id: Text? = none

  <form
    class="row new-table"
    on.submit={
      _ = await Server.tables.add(class_id, form)
      form.reset()
    }
  >
    <div>
      <input
        name="name"
        aria-label="New table's name"
        placeholder="A table's name, such as Window"
        required
        autocomplete="off"
      />
    </div>
    <button class="primary">"Add table"</button>
  </form>
  if @listed.is_empty() {
    <p class="muted">"Add the room's tables, and students can argue where they sit."</p>
  }
  <ul class="tables">
    for table in @listed {
      <li class="card">
        <header>
          <h2>{table.name}</h2>
          <TableMenu class_id={class_id} table={table} on.rename={@renaming_id = table.id}/>
        </header>
      </li>
    }
  </ul>
  if @listed.first_where(it => it.id == @renaming_id) is some(table) {
    <RenameDialog class_id={class_id} table={table} on.close={@renaming_id = none}/>
  }
}

view TableMenu(class_id: Text, table: Table, on.rename) {
  live decision = calls.deciding_on(table)

  <Menu class="ghost icon small" aria-label="More for {table.name}">
    view label() { <Icon name={icons.ellipsis}/> }
    <MenuItem on.click={on.rename()}>"Rename"</MenuItem>
    <MenuItem
      on.click={
        if await dialog.confirm(
          "Delete {table.name}?",
          "Its students will have no table. Groups that have been made won't change.",
          accept: "Delete it",
          is_destructive: true,
        ) {
          delete(class_id, @decision.seen)
        }
      }
    >
      "Delete"
    </MenuItem>
  </Menu>
}

// This isn't in the view, since that may have gone by the time it has finished.
action delete(class_id: Text, seen: calls.Seen<Table>) {
  overlap if running

  await Server.tables.delete(class_id, seen)
}

view RenameDialog(class_id: Text, table: Table, on.close) {
  var draft = Draft.of(table.name)

  <dialog.Dialog aria-label="Rename a table" on.close={on.close()}>
    <form
      edits={edit @draft}
      key={table.id}
      on.submit={
        await Server.tables.rename(class_id, table.id, form)
        await on.close()
      }
    >
      <hgroup>
        <h2>"Rename {table.name}"</h2>
        <p>"Groups that have been made will keep the old name."</p>
      </hgroup>
      <Field label="Name" value={edit @draft} required autofocus autocomplete="off"/>
      <footer>
        <button class="primary">"Rename"</button>
        <button type="button" on.click={on.close()}>"Cancel"</button>
      </footer>
    </form>
  </dialog.Dialog>
}
