// Who sits at which table. A student chooses for themselves, and the teacher can seat anyone.
import calls
import server/backend { User }
import ./access
import ./alike
import ./grouping { Answer }
import ./pooling { are_listed, seats_of }
import ./pools { Seated }
import ./question { Response }
import ./state { State }
import ./student_names
import ./tables { Table }

pub data Sitter { key id: Text, name: Text, table_id: Text? }

// The class's students by name, leaving out those who have been removed.
export query list(user: User, db: State, class_id: Text) -> List<Sitter> {
  var sitters = List<Sitter>()
  for id, enrollment in access.students(db, user, class_id) {
    if enrollment is :removed { continue }
    name = student_names.name_in(db, class_id, id)
    sitters.push(Sitter { id, name, table_id: db.seats.get((class_id, id)) })
  }

  sitters.sorted_by(it => alike.key(it.name))
}

// The tables that a student can choose from, and the one that they sit at.
pub data OwnSeat { tables: List<Table>, table_id: Text? }

export query own(user: User, db: State, class_id: Text) -> OwnSeat {
  _ = access.attended_class(db, user, class_id)
  OwnSeat { tables: tables.of_class(db, class_id), table_id: db.seats.get((class_id, user.id)) }
}

export mutation sit(user: User, edit db: State, class_id: Text, table_id: Text?) {
  claim succeeds
    == (access.studies_in(old db, user.id, class_id) and is_offered(old db, class_id, table_id))
  claim if succeeds { has_only_moved(old db, db, (class_id, user.id), table_id) }

  _ = access.attended_class(db, user, class_id)
  move(edit db, class_id, user.id, table_id)
}

export mutation seat(
  user: User,
  edit db: State,
  class_id: Text,
  student_id: Text,
  table_id: Text?,
) {
  claim succeeds
    == (access.teaches(old db, user.id, class_id)
      and access.studies_in(old db, student_id, class_id)
      and is_offered(old db, class_id, table_id))
  claim if succeeds { has_only_moved(old db, db, (class_id, student_id), table_id) }

  access.check_own_student(db, user, class_id, student_id)
  if db.students.get((class_id, student_id)) is some(:removed) {
    fail calls.invalid("That student has been removed. Let them back in first.")
  }

  move(edit db, class_id, student_id, table_id)
}

spec fn is_offered(db: State, class_id: Str, table_id: Text?) -> Bool {
  table_id is not some(id) or db.tables.row((class_id, id)) is not none
}

spec fn has_only_moved(earlier: State, db: State, key: (Text, Text), table_id: Text?) -> Bool {
  db.seats.row(key) == table_id
    and db.seats.differs_only_at(earlier.seats, key)
    and identical(db, State { ..earlier, seats: db.seats })
}

fn move(edit db: State, class_id: Str, student_id: Str, table_id: Text?) {
  match table_id {
    some(id) => {
      if not db.tables.has((class_id, id)) { fail access.no_such_table() }
      db.seats.put((class_id, student_id), id)
    }
    none => db.seats.remove((class_id, student_id))
  }
}

// Those who answered in the first round, and which of these tables each of them sits at.
pub fn first_answers(
  db: State,
  class_id: Str,
  in_use: [Table],
  responses: [Response],
) -> List<Seated> {
  claim are_listed(seats_of(result), in_use.size)

  responses.filter_map(response => {
    answer = Answer { student_id: response.student_id, choice: try response.first }
    table_id = db.seats.get((class_id, response.student_id))
    Seated { table: in_use.find_where(table => table.id == table_id), answer }
  })
}
