// Who is in a class.
import calls
import fields
import server/backend { User }
import ../share/terms { Round }
import ./access
import ./account
import ./state { State }

pub data Student { key id: Text, name: Text, is_removed: Bool }

pub Student is fields.Fields

export query list(user: User, db: State, class_id: Text) -> List<Student> {
  _ = access.taught_class(db, user, class_id)
  db.students.all().under(class_id).map(row => {
    (_, id) = row.key()
    Student { id, name: account.name_of(db, id), is_removed: row.value() is :removed }
  })
}

// Returns the class's id. Joining twice does no harm.
export mutation join(user: User, edit db: State, code: Text) -> Text {
  class_id = access.class_to_join(db, user, code)
  db.students.put((class_id, user.id), :enrolled)
  class_id
}

export mutation set_removed(
  user: User,
  edit db: State,
  class_id: Text,
  student_id: Text,
  is_removed: Bool,
) {
  _ = access.taught_class(db, user, class_id)
  if not db.students.has((class_id, student_id)) {
    fail calls.not_found("That student hasn't joined this class.")
  }

  db.students.put((class_id, student_id), if is_removed { :removed } else { :enrolled })

  // Otherwise a classmate would be put in a group with someone who isn't there.
  if is_removed
      and db.questions.find(it => it.open, class_id) is some((id, open))
      and open.stage is :first_round {
    db.answers.remove((id, Round.first.number, student_id))
  }
}
