// The teacher's three steps: ask a question, close its first round, and close its second. Each step
// is a mutation of its own, so a press on a screen that's behind can't take the step after.
import calls
import random
import server/backend { After, Tx, User }
import ../share/terms { Stage }
import ./access
import ./grouping
import ./question { Group, Members, Question }
import ./state { State }

export mutation ask(user: User, edit db: State, id: Text) {
  draft = question_at(db, user, id, :draft)
  if db.open_question(draft.class_id) is some((_, other)) {
    fail calls.invalid("Question {other.number} is still open. Finish that one first.")
  }

  last_number = db.latest_question(draft.class_id)?.1.number else 0
  db.questions.put(id, Question { ..draft, stage: :first_round, number: last_number + 1 })
}

export mutation close_first(_user: User, id: Text) -> After<Grouping, ()> {
  After(Grouping { id, seed: Random.below(1 << 60) })
}

data Grouping { id: Text, seed: Int }

Grouping is backend.Change {
  fn save(self, user: User, edit db: State, edit _tx: Tx) {
    asked = question_at(db, user, @id, :first_round)
    answers = access.responses(db, user, @id).filter_map(response => {
      response.first.map(choice => grouping.Answer { student_id: response.student_id, choice })
    })

    if answers.is_empty() { fail calls.invalid("Nobody has answered yet.") }
    db.groups.put(@id, random_groups(answers, @seed))
    db.questions.put(@id, Question { ..asked, stage: :second_round })
  }
}

// The first shuffle gives students new partners each time. The second keeps a group's number from
// saying anything about its answers, and sorting does the same for the order of its names.
fn random_groups(take answers: List<grouping.Answer>, seed: Int) -> List<Group> {
  var rng = random.new(seed)
  rng.shuffle(edit answers)
  var groups = grouping.form_groups(answers)
    .map(group => Group { members: Members(group.map(it => copy it.student_id).sorted()) })
  rng.shuffle(edit groups)
  groups
}

export mutation close_second(user: User, edit db: State, id: Text) {
  asked = question_at(db, user, id, :second_round)
  db.questions.put(id, Question { ..asked, stage: :closed })
}

fn question_at(db: State, user: User, id: Str, stage: Stage) -> Question {
  saved = access.own_question(db, user, id)
  if saved.stage != stage { fail calls.invalid(where_it_is(saved.stage)) }
  saved
}

table where_it_is(stage: Stage) -> Str {
  :draft        => "This question hasn't been asked yet."
  :first_round  => "This question is already in its first round."
  :second_round => "This question is already in its second round."
  :closed       => "This question has already closed."
}
