// Starting a class, and the list of someone's classes.
import server/backend { Tx, User }
import ./access
import ./state { Class, State }

pub type ClassName = state.ClassName

pub data TaughtClass { key id: Text, name: Text }

export query taught(user: User, db: State) -> List<TaughtClass> {
  access.taught_classes(db, user).map((id, class) => TaughtClass { id, name: class.name })
}

// Whoever starts a class is its teacher. Returns the class's id.
export mutation start(user: User, edit db: State, edit tx: Tx, name: ClassName) -> Text {
  id = tx.new_id()
  db.classes.insert(id, Class { name, teacher_id: user.id })
  id
}
