// Who may see and do what. Queries and mutations get their rows from these functions, and don't
// test the user themselves. An outsider is told just what they would be if the row didn't exist.
import calls { CallError }
import server/backend { User }
import server/private_rows
import ../share/terms { Choice, Round }
import ./hiding
import ./join_code
import ./outcome { Outcome }
import ./question { AnswerKey, Group, Message, Question, Response }
import ./saved_rows { are_the_responses, is_outcome_of, saved_answer, saved_key }
import ./state { Class, Enrollment, State, TableName }

// ## Classes

pub spec fn teaches(db: State, user_id: Str, class_id: Str) -> Bool {
  db.classes.row(class_id) is some(class) and class.teacher_id == user_id
}

pub spec fn studies_in(db: State, user_id: Str, class_id: Str) -> Bool {
  db.classes.row(class_id) is not none and db.students.row((class_id, user_id)) is some(:enrolled)
}

fn no_such_class() -> CallError {
  calls.not_found("That class doesn't exist, or you aren't in it.")
}

pub fn taught_class(db: State, user: User, id: Str) -> Class {
  claim succeeds == teaches(db, user.id, id)

  class = db.classes.get(id) else fail no_such_class()
  if class.teacher_id != user.id { fail no_such_class() }
  class
}

// A student isn't given the code, so that a new one stays the teacher's to hand out.
pub data Classroom { key id: Text, name: Text, teacher_id: Text }

pub fn attended_class(db: State, user: User, id: Str) -> Classroom {
  claim succeeds == studies_in(db, user.id, id)

  class = db.classes.get(id) else fail no_such_class()
  if db.students.get((id, user.id)) is not some(:enrolled) { fail no_such_class() }
  Classroom { id, name: class.name, teacher_id: class.teacher_id }
}

fn is_in_class(db: State, user: User, id: Str) -> Bool {
  class = db.classes.get(id) else return false
  class.teacher_id == user.id or db.students.get((id, user.id)) is some(:enrolled)
}

// The classes that the user teaches, by id.
pub fn taught_classes(db: State, user: User) -> Map<Text, Class> {
  db.classes.all_with_key(it => it.teacher, user.id).to_map()
}

pub fn attended_classes(db: State, user: User) -> List<Classroom> {
  enrollments = db.students.all_with_key(it => it.enrolled, user.id).keys()
  enrollments.map(((class_id, _)) => attended_class(db, user, class_id))
}

// Everyone who has joined a class that the user teaches, by id.
pub fn students(db: State, user: User, class_id: Str) -> Map<Text, Enrollment> {
  _ = taught_class(db, user, class_id)
  Map.of(
    db.students.all().under(class_id).to_list(),
    (((_, id), enrollment)) => (copy id, enrollment),
  )
}

// Fails unless the user teaches the class, and the student has joined it. They may have been
// removed.
pub fn check_own_student(db: State, user: User, class_id: Str, student_id: Str) {
  _ = taught_class(db, user, class_id)
  if not db.students.has((class_id, student_id)) {
    fail calls.not_found("That student hasn't joined this class.")
  }
}

// The code is the class's present one, and the user neither teaches it nor has been removed from
// it.
pub spec fn may_join(db: State, user_id: Str, class_id: Str, code: Str) -> Bool {
  db.classes.row(class_id) is some(class)
    and join_code.key(class.code) == join_code.key(code)
    and class.teacher_id != user_id
    and db.students.row((class_id, user_id)) is not some(:removed)
}

// Returns the id of the class that has this code, if the user may join it.
pub fn class_to_join(db: State, user: User, code: Str) -> Text {
  claim if succeeds { may_join(db, user.id, result, code) }

  (id, class) = db.classes.find(it => it.code, join_code.key(code))
    else fail calls.invalid("No class has that code. Check it with your teacher.", field: "code")

  if class.teacher_id == user.id {
    fail calls.invalid("You teach that class, so you can't join it as a student.", field: "code")
  }

  if db.students.get((id, user.id)) is some(:removed) {
    fail calls.forbidden("The teacher took you out of that class. Ask them to let you back in.")
  }

  id
}

// ## Tables

pub fn no_such_table() -> CallError {
  calls.not_found("That table has been deleted, or isn't in this class.")
}

// The name of a table in a class that the user teaches.
pub fn own_table(db: State, user: User, class_id: Str, id: Str) -> TableName {
  _ = taught_class(db, user, class_id)
  db.tables.get((class_id, id)) else fail no_such_table()
}

// ## Questions

fn no_such_question() -> CallError {
  calls.not_found("That question has been deleted, or isn't in one of your classes.")
}

// A question of a class that the user teaches.
pub fn own_question(db: State, user: User, id: Str) -> Question {
  claim succeeds == (db.questions.row(id) is some(saved) and teaches(db, user.id, saved.class_id))

  question = db.questions.get(id) else fail no_such_question()
  if db.classes.get(question.class_id)?.teacher_id != user.id { fail no_such_question() }
  question
}

// A question that has been asked in a class where the user is a student.
pub fn question_to_answer(db: State, user: User, id: Str) -> Question {
  claim succeeds
    == (db.questions.row(id) is some(saved)
      and saved.stage is not :draft
      and studies_in(db, user.id, saved.class_id))

  question = db.questions.get(id) else fail no_such_question()
  if question.stage is :draft { fail no_such_question() }
  _ = attended_class(db, user, question.class_id) catch _ { fail no_such_question() }
  question
}

// Whether a question that was open in this class has closed or gone. An outsider never hears so.
pub fn is_over(db: State, user: User, class_id: Str, id: Str) -> Bool {
  is_in_class(db, user, class_id) and db.open_question(class_id)?.0 != id
}

// By id, in order.
pub fn drafts(db: State, user: User, class_id: Str) -> Map<Text, Question> {
  _ = taught_class(db, user, class_id)
  db.questions.all_by(it => it.drafts).under(class_id).to_map()
}

// Those that aren't drafts, and their ids, in the order that they were asked.
pub fn asked_questions(db: State, user: User, class_id: Str) -> List<(Text, Question)> {
  claim if succeeds {
    every (id, it) in result {
      identical(db.questions.row(id), some(it))
        and it.class_id == class_id
        and it.stage is not :draft
    }
  }

  claim if succeeds {
    every id: Text {
      if db.questions.row(id) is some(it) and it.class_id == class_id and it.stage is not :draft {
        any row in result { row.0 == id }
      }
    }
  }

  claim if succeeds {
    every i in 0..result.size {
      every j in i..result.size { result[i].1.number <= result[j].1.number }
    }
  }

  if not is_in_class(db, user, class_id) { fail no_such_class() }
  db.questions.all_by(it => it.asked).under(class_id).to_list()
}

// ## Answer keys

pub fn own_key(db: State, user: User, id: Str) -> AnswerKey {
  claim if succeeds { db.keys.row(id) is some(saved) and saved.owner == user.id }
  claim if succeeds { identical(some(result), saved_key(db, id)) }

  stored = db.keys.get(id) else fail no_such_question()
  stored.read(private_rows.read_as(user.id)) else fail no_such_question()
}

spec fn is_revealed_to(db: State, user_id: Str, id: Str) -> Bool {
  db.questions.row(id) is some(saved)
    and saved.stage is :closed
    and not hiding.is_hidden(db, saved)
    and (teaches(db, user_id, saved.class_id) or studies_in(db, user_id, saved.class_id))
}

// This is a student's only way to a key. It's none until the question has closed, and again while
// an open question hides it.
pub fn revealed_key(db: State, user: User, id: Str) -> AnswerKey? {
  claim (result is not none) == is_revealed_to(db, user.id, id)
  claim result is none or identical(result, saved_key(db, id))

  question = try db.questions.get(id)
  if question.stage is not :closed or not is_in_class(db, user, question.class_id) { return none }
  if hiding.hidden_by(db, question) is not none { return none }
  stored = db.keys.get(id) else panic("every question has a key")
  stored.read(private_rows.read_as(stored.owner)) else panic("that's its owner")
}

// The misunderstandings that a class's questions name, leaving out the question `except`.
pub fn known_misunderstandings(
  db: State,
  user: User,
  class_id: Str,
  except: Text? = none,
) -> List<Text> {
  claim if succeeds {
    every id: Text {
      if id != except
          and db.questions.row(id)?.class_id == class_id
          and saved_key(db, id) is some(key) {
        every meaning in key.meanings {
          if meaning is :misled_by(name) { result.has(name) }
        }
      }
    }
  }

  _ = taught_class(db, user, class_id)
  ids = db.question_ids(class_id).filter(id => id != except)
  var names = Set<Text>()
  for done, id in ids {
    invariant every earlier in ids[..done] {
      saved_key(db, earlier) is some(key) and every meaning in key.meanings {
        if meaning is :misled_by(name) { names.has(name) }
      }
    }

    for name in own_key(db, user, id).misunderstandings() { _ = names.add(name) }
  }

  names.keys().sorted()
}

// ## Answers

pub fn own_answer(db: State, user: User, id: Str, round: Round) -> Choice? {
  claim if result is not none {
    db.answers.row((id, round.number, user.id))?.owner == user.id
  }

  claim result is none or result == saved_answer(db, id, round.number, user.id)

  stored = try db.answers.get((id, round.number, user.id))
  stored.read(private_rows.read_as(user.id))
}

// Who answered what, which only the teacher may know.
pub fn responses(db: State, user: User, id: Str) -> List<Response> {
  claim if succeeds {
    db.questions.row(id) is some(saved) and teaches(db, user.id, saved.class_id)
  }

  claim if succeeds { are_the_responses(result, db, id) }

  _ = own_question(db, user, id)
  read_responses(db, id)
}

// The correct answer and the totals. This is a student's only way to the totals.
pub fn revealed(db: State, user: User, id: Str) -> Outcome? {
  claim (result is not none) == is_revealed_to(db, user.id, id)
  claim if result is some(outcome) { is_outcome_of(outcome, db, id) }

  key = try revealed_key(db, user, id)
  question = try db.questions.get(id)
  Outcome(question, key, read_responses(db, id))
}

fn read_responses(db: State, id: Str) -> List<Response> {
  claim are_the_responses(result, db, id)

  var found = Map<Text, Response>()
  for row in db.answers.all().under(id) {
    invariant every student_id, it in found {
      it.student_id == student_id
        and (it.first is not none or it.second is not none)
        and (it.first is none or it.first == saved_answer(db, id, 1, student_id))
        and (it.second is none or it.second == saved_answer(db, id, 2, student_id))
    }

    invariant every student_id: Text {
      _rest.rows_left().get((id, 1, student_id)) is not none
        or found.get(student_id)?.first == saved_answer(db, id, 1, student_id)
    }

    invariant every student_id: Text {
      _rest.rows_left().get((id, 2, student_id)) is not none
        or found.get(student_id)?.second == saved_answer(db, id, 2, student_id)
    }

    ((_, round, student_id), stored) = (row.key(), row.value())
    choice: Choice? = stored.read(private_rows.read_as(stored.owner))
    edit response = found.get_or_insert(student_id, Response { student_id })
    if round == Round.first.number {
      response.first = choice
    } else if round == Round.second.number {
      response.second = choice
    } else {
      panic("a question has two rounds")
    }
  }

  found.values()
}

// ## Groups

// All of them, for the teacher. There are none until the first round closes.
pub fn groups(db: State, user: User, id: Str) -> List<Group> {
  _ = own_question(db, user, id)
  db.groups.get(id) else []
}

// The user's group and its number, which counts from 1.
pub fn own_group(db: State, user: User, id: Str) -> (Int, Group)? {
  claim if result is some((_, group)) { group.members.has(user.id) }

  all_groups = try db.groups.get(id)
  position = try all_groups.find_where(group => group.members.has(user.id))
  (position + 1, all_groups[position])
}

// A group's messages, for its members and the teacher.
pub fn messages(db: State, user: User, id: Str, group_number: Int) -> List<Message> {
  claim if succeeds {
    db.questions.row(id) is some(saved)
      and (teaches(db, user.id, saved.class_id)
        or (studies_in(db, user.id, saved.class_id)
          and db.groups.row(id) is some(made)
          and made[group_number - 1].members.has(user.id)))
  }

  question = db.questions.get(id) else fail no_such_question()
  is_teacher = db.classes.get(question.class_id)?.teacher_id == user.id
  is_member =
    is_in_class(db, user, question.class_id) and own_group(db, user, id)?.0 == group_number
  if not is_teacher and not is_member { fail no_such_question() }
  db.messages.all().under((Text(id), group_number)).values()
}
