// A class's tables, which its teacher looks after.
import calls { Edit, Seen }
import server/backend { Tx, User }
import ./access
import ./alike
import ./state { State }
import ./student_names

pub type TableName = state.TableName

pub data Table { key id: Text, name: TableName }

// In the order that they were added.
pub fn of_class(db: State, class_id: Str) -> List<Table> {
  db.tables.all().under(class_id).to_list().map((((_, id), name)) => Table { id, name })
}

export query list(user: User, db: State, class_id: Text) -> List<Table> {
  _ = access.taught_class(db, user, class_id)
  of_class(db, class_id)
}

// Returns the table's id.
export mutation add(
  user: User,
  edit db: State,
  edit tx: Tx,
  class_id: Text,
  name: TableName,
) -> Text {
  _ = access.taught_class(db, user, class_id)
  id = tx.new_id()
  save(edit db, class_id, id, name)
  id
}

export mutation rename(
  user: User,
  edit db: State,
  class_id: Text,
  id: Text,
  name: Edit<TableName>,
) -> TableName {
  new_name = name.over(access.own_table(db, user, class_id, id))
  save(edit db, class_id, id, new_name)
  new_name
}

fn save(edit db: State, class_id: Str, id: Str, name: TableName) {
  namesake = db.tables.find(it => it.taken, (class_id, alike.key(name)))
  if namesake is some(((_, other_id), taken)) and other_id != id {
    fail calls.invalid("There's already a table named “{taken}”.")
  }

  db.tables.put((class_id, id), name)
}

export mutation delete(user: User, edit db: State, class_id: Text, seen: Seen<Table>) {
  // Just those who sat there lose their seats.
  claim if succeeds {
    every key: (Text, Text) {
      db.seats.row(key)
        == if key.0 == class_id and (old db).seats.row(key) == seen.value.id {
          none
        } else {
          (old db).seats.row(key)
        }
    }
  }

  id = seen.value.id
  seen.check_unchanged(Table { id, name: access.own_table(db, user, class_id, id) })
  sitters = db.seats.all().under(class_id).keys().filter(key => db.seats.get(key) == id)
  spec earlier = db
  for done, key in sitters {
    invariant identical(db, State { ..earlier, seats: db.seats })
    invariant every other: (Text, Text) {
      db.seats.row(other)
        == if sitters[..done].has(other) { none } else { earlier.seats.row(other) }
    }

    db.seats.remove(key)
  }

  db.tables.remove((class_id, id))
}
