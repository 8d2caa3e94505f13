// The name that a student goes by in a class. No two of a class's are alike.
import server/rules
import server/store
import ./account
import ./alike
import ./state { database, State }

// By class, and by the name's `alike.key`.
pub data NameIndexes { taken: store.Index<(Text, Text)> }

pub NameIndexes is store.Indexes<(Text, Text), Text> {
  // The store therefore refuses any change that would give a class two alike names.
  fn add_keys(edit self, ids: (Text, Text), name: Text) {
    @taken.add_unique((ids.0, alike.key(name)))
  }
}

pub fn name_in(db: State, class_id: Str, student_id: Str) -> Text {
  db.student_names.get((class_id, student_id)) else panic("every student has a name")
}

// The student has a name, and nobody else's in the class is alike to it.
pub spec fn is_told_apart(db: State, class_id: Str, student_id: Str) -> Bool {
  db.student_names.row((class_id, student_id)) is some(name) and every other_id: Text {
    if other_id != student_id and db.student_names.row((class_id, other_id)) is some(other) {
      alike.key(other) != alike.key(name)
    }
  }
}

// The id of the student, removed or not, whose name is alike to this one.
pub fn holder_of(db: State, class_id: Str, name: Str) -> Text? {
  ((_, student_id), _) = try db.student_names.find(it => it.taken, (class_id, alike.key(name)))
  student_id
}

// Names a new student after their account, with the lowest number that makes the name free.
pub fn give(edit db: State, class_id: Str, student_id: Str) {
  account_name = account.name_of(db, student_id)
  var number = 1
  while holder_of(db, class_id, numbered(account_name, number)) is not none { number += 1 }
  db.student_names.insert((class_id, student_id), numbered(account_name, number))
}

fn numbered(name: Str, number: Int) -> Text {
  if number == 1 { name } else { "{name} ({number})" }
}

// ## Classes that were saved before students had these names

// This runs before any request is served. Each class is one change, so after a crash the next start
// goes on with the rest.
pub fn name_saved_classes() {
  for class_id in database.state().classes.all().keys() {
    if unnamed(database.state(), class_id).is_empty() { continue }
    database.change(rules.no_caller(), (db, tx) => {
      tx.allow_when_full()  // Otherwise a server that's short of room couldn't start.
      name_saved_class(edit db, class_id)
    })
  }
}

// Those who need no number go first, so that a second "Sam" can't take the name of a "Sam (2)".
fn name_saved_class(edit db: State, class_id: Str) {
  for id in unnamed(db, class_id) {
    if holder_of(db, class_id, account.name_of(db, id)) is none { give(edit db, class_id, id) }
  }

  for id in unnamed(db, class_id) { give(edit db, class_id, id) }
}

fn unnamed(db: State, class_id: Str) -> List<Text> {
  everyone = db.students.all().under(class_id).keys()
  everyone.filter(ids => not db.student_names.has(ids)).map(ids => copy ids.1)
}
