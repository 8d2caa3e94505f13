// Deleting a question or a class, along with everything that belongs to it.
import calls { Seen }
import server/backend { Tx, User }
import ../share/terms { Stage }
import ./access
import ./drafts
import ./planning
import ./state { State }

// What the teacher saw when she chose to delete it. A draft that has since been asked is kept.
pub data QuestionHeading { key id: Text, prompt: Text, stage: Stage }
pub data ClassHeading { key id: Text, name: Text }

export mutation delete_question(user: User, edit db: State, seen: Seen<QuestionHeading>) {
  id = seen.value.id
  saved = access.own_question(db, user, id)
  seen.check_unchanged(QuestionHeading { id, prompt: saved.prompt, stage: saved.stage })
  remove_question(edit db, id)
}

// For a question that was asked by mistake, or has a mistake in it. It goes to the top of the
// drafts under a new id, so that an answer which is still on its way can't land on a reworded
// question.
export mutation take_back(user: User, edit db: State, edit tx: Tx, id: Text) {
  saved = access.own_question(db, user, id)
  if not saved.stage.is_open() {
    fail calls.invalid("Only an open question can be taken back.")
  }

  new_id = drafts.append(edit db, edit tx, user, saved.class_id, planning.wording_of(db, user, id))
  planning.place(
    edit db,
    user,
    new_id,
    before: access.drafts(db, user, saved.class_id).keys().first(),
  )
  remove_question(edit db, id)
}

export mutation delete_class(user: User, edit db: State, seen: Seen<ClassHeading>) {
  id = seen.value.id
  seen.check_unchanged(ClassHeading { id, name: access.taught_class(db, user, id).name })
  for question_id in db.question_ids(id) {
    _ = access.own_question(db, user, question_id)
    remove_question(edit db, question_id)
  }

  for key in db.students.all().under(id).keys() { db.students.remove(key) }
  db.classes.remove(id)
}

fn remove_question(edit db: State, id: Str) {
  for key in db.answers.all().under(id).keys() { db.answers.remove(key) }
  for key in db.messages.all().under(id).keys() { db.messages.remove(key) }
  db.groups.remove(id)
  db.keys.remove(id)
  db.questions.remove(id)
}
