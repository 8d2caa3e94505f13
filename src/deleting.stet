// Deleting a question or a class, along with everything that belongs to it.
import calls { Seen }
import server/backend { Tx, User }
import ../share/terms { Stage }
import ./access
import ./drafts
import ./planning
import ./state { State }

// What the teacher saw when she chose to delete it. A draft that has since been asked is kept.
pub data QuestionHeading { key id: Text, prompt: Text, stage: Stage }
pub data ClassHeading { key id: Text, name: Text }

export mutation delete_question(user: User, edit db: State, seen: Seen<QuestionHeading>) {
  id = seen.value.id
  saved = access.own_question(db, user, id)
  seen.check_unchanged(QuestionHeading { id, prompt: saved.prompt, stage: saved.stage })
  remove_question(edit db, id)
}

// For a question that was asked by mistake, or has a mistake in it. It goes to the top of the
// drafts under a new id, so that an answer which is still on its way can't land on a reworded
// question.
export mutation take_back(user: User, edit db: State, edit tx: Tx, id: Text) {
  saved = access.own_question(db, user, id)
  if not saved.stage.is_open() {
    fail calls.invalid("Only an open question can be taken back.")
  }

  new_id = drafts.append(edit db, edit tx, user, saved.class_id, planning.wording_of(db, user, id))
  planning.place(
    edit db,
    user,
    new_id,
    before: access.drafts(db, user, saved.class_id).keys().first(),
  )
  remove_question(edit db, id)
}

export mutation delete_class(user: User, edit db: State, seen: Seen<ClassHeading>) {
  id = seen.value.id
  seen.check_unchanged(ClassHeading { id, name: access.taught_class(db, user, id).name })
  spec earlier = db
  for question_id in db.question_ids(id) {
    invariant has_only_lost_questions(earlier, db, id)

    if db.questions.get(question_id)?.class_id != id { panic("those are this class's ids") }
    remove_question(edit db, question_id)
  }

  _ = db.students.remove_range(:under(id))
  _ = db.student_names.remove_range(:under(id))
  _ = db.seats.remove_range(:under(id))
  _ = db.tables.remove_range(:under(id))
  db.classes.remove(id)
}

fn remove_question(edit db: State, id: Str) {
  _ = db.answers.remove_range(:under(id))
  _ = db.messages.remove_range(:under(id))
  db.groups.remove(id)
  db.keys.remove(id)
  db.questions.remove(id)
}

// For the rules' proofs. All that has gone is questions of this class, and rows of those questions.
spec fn has_only_lost_questions(earlier: State, db: State, class_id: Str) -> Bool {
  every id: Text {
    identical(db.questions.row(id), earlier.questions.row(id))
      or (db.questions.row(id) is none and earlier.questions.row(id)?.class_id == class_id)
  }
    and every key: (Text, Int, Text) {
      identical(db.answers.row(key), earlier.answers.row(key))
        or (db.answers.row(key) is none and db.questions.row(key.0) is none)
    }
    and every key: (Text, Int, Int) {
      identical(db.messages.row(key), earlier.messages.row(key))
        or (db.messages.row(key) is none and db.questions.row(key.0) is none)
    }
}
