// Filling a class's list of drafts from elsewhere, and putting it in order.
import calls
import server/backend { Tx, User }
import ./access
import ./drafts
import ./question { Question }
import ./samples
import ./state { State }
import ./wording { Wording }

export mutation add_samples(user: User, edit db: State, edit tx: Tx, class_id: Text) {
  drafts.append_all(edit db, edit tx, user, class_id, samples.forces_and_motion())
}

// Adds a draft that's worded as this question is.
export mutation duplicate(user: User, edit db: State, edit tx: Tx, id: Text) {
  class_id = access.own_question(db, user, id).class_id
  _ = drafts.append(edit db, edit tx, user, class_id, wording_of(db, user, id))
}

// Adds a draft for each question in another of the teacher's classes.
export mutation copy_class(
  user: User,
  edit db: State,
  edit tx: Tx,
  class_id: Text,
  source_id: Text,
) {
  _ = access.taught_class(db, user, source_id)
  ids = db.question_ids(source_id)
  if ids.is_empty() { fail calls.invalid("That class has no questions to copy.") }
  wordings = ids.map(id => wording_of(db, user, id))
  drafts.append_all(edit db, edit tx, user, class_id, wordings)
}

pub fn wording_of(db: State, user: User, id: Str) -> Wording {
  Wording.of(access.own_question(db, user, id), access.own_key(db, user, id))
}

export mutation move(user: User, edit db: State, id: Text, before: Text?) {
  place(edit db, user, id, before)
}

// Puts a draft just before another. It goes last if `before` is none, or is no longer a draft.
pub fn place(edit db: State, user: User, id: Str, before: Text?) {
  class_id = drafts.unasked(db, user, id).class_id
  var order = access.drafts(db, user, class_id).keys().filter(other => other != id)
  order.insert(order.find_where(other => other == before) else order.size, id)
  for position, draft_id in order {
    draft = drafts.unasked(db, user, draft_id)
    db.questions.put(draft_id, Question { ..draft, number: position + 1 })
  }
}
