// Starting a class, looking after it, and the list of someone's classes.
import calls { Edit }
import server/backend { After, Tx, User }
import ./access
import ./account
import ./join_code
import ./state { Class, State }
import ./student_names

pub type ClassName = state.ClassName

pub data TaughtClass {
  key id: Text,
  name: ClassName,
  code: Text,
  student_count: Int,
  has_open_question: Bool,
}

// `own_name` is what the student goes by in it.
pub data AttendedClass {
  key id: Text,
  name: Text,
  teacher: Text,
  own_name: Text,
  has_open_question: Bool,
}

pub data MyClasses { taught: List<TaughtClass>, attended: List<AttendedClass> }

fn TaughtClass.new(db: State, id: Str, class: Class) -> TaughtClass {
  TaughtClass {
    id,
    name: class.name,
    code: class.code,
    student_count: db.class_size(id),
    has_open_question: db.open_question(id) is not none,
  }
}

fn AttendedClass.new(db: State, user: User, class: access.Classroom) -> AttendedClass {
  AttendedClass {
    id: class.id,
    name: class.name,
    teacher: account.name_of(db, class.teacher_id),
    own_name: student_names.name_in(db, class.id, user.id),
    has_open_question: db.open_question(class.id) is not none,
  }
}

export query mine(user: User, db: State) -> MyClasses {
  MyClasses {
    taught: access.taught_classes(db, user).map((id, class) => TaughtClass(db, id, class)),
    attended: access.attended_classes(db, user).map(class => AttendedClass(db, user, class)),
  }
}

export query taught(user: User, db: State, class_id: Text) -> TaughtClass {
  TaughtClass(db, class_id, access.taught_class(db, user, class_id))
}

export query attended(user: User, db: State, class_id: Text) -> AttendedClass {
  AttendedClass(db, user, access.attended_class(db, user, class_id))
}

// Whoever starts a class is its teacher. A transaction can't draw a random code, so that's done
// first, and `save` is the transaction. It returns the class's id.
export mutation start(_user: User, name: ClassName) -> After<NewClass, Text> {
  After(NewClass { name, code: join_code.generate() })
}

data NewClass { name: ClassName, code: Text }

NewClass is backend.Change {
  fn save(self, user: User, edit db: State, edit tx: Tx) -> Text {
    id = tx.new_id()
    db.classes.insert(id, Class { name: @name, teacher_id: user.id, code: @code })
    id
  }
}

export mutation rename(
  user: User,
  edit db: State,
  class_id: Text,
  name: Edit<ClassName>,
) -> ClassName {
  var class = access.taught_class(db, user, class_id)
  class.name = name.over(class.name)
  db.classes.put(class_id, class)
  class.name
}

// For when the code has got out. The old one stops working, and those who have joined stay.
export mutation change_code(_user: User, class_id: Text) -> After<NewCode, ()> {
  After(NewCode { class_id, code: join_code.generate() })
}

data NewCode { class_id: Text, code: Text }

NewCode is backend.Change {
  fn save(self, user: User, edit db: State, edit _tx: Tx) {
    class = access.taught_class(db, user, @class_id)
    db.classes.put(@class_id, Class { ..class, code: @code })
  }
}
