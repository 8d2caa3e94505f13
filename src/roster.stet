// Who is in a class, and how each of them has done.
import calls { Edit }
import fields
import server/backend { User }
import ../share/terms { Round }
import ./access
import ./misunderstandings
import ./question { Response }
import ./state { State, UserName }
import ./student_names

// The counts are of the closed questions that the student answered both times.
pub data Student {
  key id: Text,
  name: Text,
  is_removed: Bool,
  answered: Int = 0,
  right_at_first: Int = 0,
  right_after: Int = 0,
  persistent: List<Text> = [],
}

pub Student is fields.Fields

export query list(user: User, db: State, class_id: Text) -> List<Student> {
  var students = Map<Text, Student>()
  for id, enrollment in access.students(db, user, class_id) {
    name = student_names.name_in(db, class_id, id)
    students[id] = Student { id, name, is_removed: enrollment is :removed }
  }

  questions = misunderstandings.closed_questions(db, user, class_id)
  for question in questions {
    for response in question.responses {
      if edit students.get(response.student_id) is some(student) {
        student.count(response, question.key.correct_option())
      }
    }
  }

  for report in misunderstandings.reports(db, user, class_id, questions) {
    for holder in report.holders {
      if edit students.get(holder.id) is some(student) { student.persistent.push(report.name) }
    }
  }

  students.values()
}

fn Student.count(edit self, response: Response, correct: Int) {
  if response.first is none or response.second is none { return }
  @answered += 1
  if response.first == correct { @right_at_first += 1 }
  if response.second == correct { @right_after += 1 }
}

// Returns the class's id. Joining twice does no harm.
export mutation join(user: User, edit db: State, code: Text) -> Text {
  claim if succeeds {
    access.may_join(old db, user.id, result, code)
      and access.studies_in(db, user.id, result)
      and db.students.differs_only_at(old db.students, (result, user.id))
  }

  claim if succeeds and (old db).students.has((result, user.id)) { identical(db, old db) }
  claim if succeeds and not (old db).students.has((result, user.id)) {
    db.student_names.differs_only_at(old db.student_names, (result, user.id))
      and student_names.is_told_apart(db, result, user.id)
  }

  class_id = access.class_to_join(db, user, code)
  if db.students.has((class_id, user.id)) { return class_id }
  db.students.insert((class_id, user.id), :enrolled)
  student_names.give(edit db, class_id, user.id)
  class_id
}

export mutation set_removed(
  user: User,
  edit db: State,
  class_id: Text,
  student_id: Text,
  is_removed: Bool,
) {
  // No closed question's figures change, since nothing that they're drawn from does.
  claim identical(db, State {
    ..old db,
    students: db.students,
    seats: db.seats,
    answers: db.answers,
  })

  claim every key: (Text, Int, Text) {
    if db.questions.row(key.0)?.stage == :closed {
      identical(db.answers.row(key), (old db).answers.row(key))
    }
  }

  access.check_own_student(db, user, class_id, student_id)
  db.students.put((class_id, student_id), if is_removed { :removed } else { :enrolled })
  if is_removed { db.seats.remove((class_id, student_id)) }

  // Otherwise a classmate would be put in a group with someone who isn't there.
  if is_removed and db.open_question(class_id) is some((id, open)) and open.stage is :first_round {
    db.answers.remove((id, Round.first.number, student_id))
  }
}

// The Edit isn't of a UserName, since with its number the old name may be too long for one.
export mutation rename(
  user: User,
  edit db: State,
  class_id: Text,
  student_id: Text,
  name: Edit<Text>,
) -> Text {
  claim identical(db, State { ..old db, student_names: db.student_names })
  claim db.student_names.differs_only_at(old db.student_names, (class_id, student_id))
  claim if succeeds {
    db.student_names.row((class_id, student_id)) == result
      and student_names.is_told_apart(db, class_id, student_id)
  }

  access.check_own_student(db, user, class_id, student_id)
  new_name = UserName.of(name.over(student_names.name_in(db, class_id, student_id)))
    else fail calls.invalid("Enter a name of up to 100 characters.")

  if student_names.holder_of(db, class_id, new_name) is some(holder) and holder != student_id {
    is_removed = db.students.get((class_id, holder)) is some(:removed)
    who = if is_removed { "A removed student" } else { "Another student" }
    taken = student_names.name_in(db, class_id, holder)
    fail calls.invalid("{who} already goes by “{taken}”.")
  }

  db.student_names.put((class_id, student_id), new_name)
  new_name
}
