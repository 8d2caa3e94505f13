// The teacher's three steps: ask a question, close its first round, and close its second. Each step
// is a mutation of its own, so a press on a screen that's behind can't take the step after.
import calls
import random
import server/backend { After, Tx, User }
import server/private_rows { Private }
import ../share/terms { Stage, Way }
import ./access
import ./pooling { are_listed, seats_of }
import ./pools { Seated }
import ./question { Group, Members, Question }
import ./saved_rows { saved_key }
import ./seating
import ./state { State }
import ./tables { Table }

export mutation ask(user: User, edit db: State, id: Text) {
  draft = question_at(db, user, id, :draft)
  db.questions.put(id, opened(db, draft))
}

// Opens the first round of a repeat of a closed question, and returns the repeat's id.
export mutation ask_again(user: User, edit db: State, edit tx: Tx, id: Text) -> Text {
  claim if succeeds {
    (old db).questions.row(id) is some(saved)
      and saved.stage is :closed
      and access.teaches(old db, user.id, saved.class_id)
  }

  claim if succeeds { is_new_repeat(old db, db, result, id) }
  claim if succeeds {
    db.questions.differs_only_at(old db.questions, result)
      and db.keys.differs_only_at(old db.keys, result)
  }

  // No answer, group or message changes, and so no total does.
  claim identical(db, State { ..old db, questions: db.questions, keys: db.keys })

  earlier = question_at(db, user, id, :closed)
  repeat_id = tx.new_id()
  db.questions.insert(repeat_id, opened(db, Question { ..earlier, earlier_id: id }))
  db.keys.insert(repeat_id, Private(user.id, access.own_key(db, user, id)))
  repeat_id
}

spec fn is_new_repeat(before: State, after: State, id: Str, earlier_id: Str) -> Bool {
  before.questions.row(id) is none
    and before.questions.row(earlier_id) is some(earlier)
    and after.questions.row(id) is some(repeat)
    and repeat.earlier_id == earlier_id
    and repeat.stage is :first_round
    and repeat.class_id == earlier.class_id
    and repeat.prompt == earlier.prompt
    and repeat.options == earlier.options
    and identical(saved_key(after, id), saved_key(before, earlier_id))
}

// The question in its first round, with the class's next number.
fn opened(db: State, question: Question) -> Question {
  if db.open_question(question.class_id) is some((_, other)) {
    fail calls.invalid("Question {other.number} is still open. Finish that one first.")
  }

  last_number = db.latest_question(question.class_id)?.1.number else 0
  Question { ..question, stage: :first_round, number: last_number + 1 }
}

export mutation close_first(_user: User, id: Text, way: Way = :whole_room) -> After<Grouping, ()> {
  After(Grouping { id, way, seed: Random.below(1 << 60) })
}

data Grouping { id: Text, way: Way, seed: Int }

Grouping is backend.Change {
  fn save(self, user: User, edit db: State, edit _tx: Tx) {
    asked = question_at(db, user, @id, :first_round)
    in_use: List<Table> = if @way is :at_tables { tables.of_class(db, asked.class_id) } else { [] }
    seated = seating.first_answers(db, asked.class_id, in_use, access.responses(db, user, @id))
    if seated.is_empty() { fail calls.invalid("Nobody has answered yet.") }
    db.groups.put(@id, random_groups(seated, in_use, @seed))
    db.questions.put(@id, Question { ..asked, stage: :second_round })
  }
}

// The first shuffle gives students new partners each time. The second keeps a group's number from
// saying anything about its answers, and sorting does the same for the order of its names.
fn random_groups(take seated: List<Seated>, in_use: [Table], seed: Int) -> List<Group> {
  proved require are_listed(seats_of(seated), in_use.size)

  var rng = random.new(seed), numbered = List<Group>()
  rng.shuffle(edit seated)
  for pool in pools.group(seated, in_use.size) {
    var groups = pool.groups.map(answers => {
      members = Members(answers.map(it => copy it.student_id).sorted())
      Group {
        table_name: pool.table.map(position => Text(in_use[position].name)),
        visitor_id: members.first_where(id => id == pool.visitor_id),
        members,
      }
    })

    rng.shuffle(edit groups)
    if pool.table is not none { groups.sort_by(group => -group.members.size) }
    numbered.append(groups)
  }

  numbered
}

export mutation close_second(user: User, edit db: State, id: Text) {
  asked = question_at(db, user, id, :second_round)
  db.questions.put(id, Question { ..asked, stage: :closed })
}

fn question_at(db: State, user: User, id: Str, stage: Stage) -> Question {
  saved = access.own_question(db, user, id)
  if saved.stage != stage { fail calls.invalid(where_it_is(saved.stage)) }
  saved
}

table where_it_is(stage: Stage) -> Str {
  :draft        => "This question hasn't been asked yet."
  :first_round  => "This question is already in its first round."
  :second_round => "This question is already in its second round."
  :closed       => "This question has already closed."
}
