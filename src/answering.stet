// What a student sees of a question, and how they answer it.
import calls
import server/backend { User }
import server/private_rows { Private }
import ../share/terms { Choice, Round, Stage }
import ./access
import ./hiding
import ./outcome { Outcome }
import ./saved_rows { is_outcome_of, saved_answer }
import ./state { State }
import ./student_names

// `partners` leaves out the student themselves. `is_visitor` is true if they weren't sitting at the
// group's table when it was made.
pub data OwnGroup { group_number: Int, partners: List<Text>, table_name: Text?, is_visitor: Bool }

// `first` and `second` are the student's own answers. There's no `outcome` until the question has
// closed, or while it's hidden. `open_id` is the open question that hides it, which may be this
// one.
pub data Asked {
  key id: Text,
  class_id: Text,
  number: Int,
  repeat_of: Int?,
  prompt: Text,
  options: List<Text>,
  stage: Stage,
  first: Choice?,
  second: Choice?,
  seat: OwnGroup?,  // This is their group. The field keeps the name that pages are sent it by.
  outcome: Outcome?,
  open_id: Text?,
}

// The question that was asked last, whether or not it's still open.
export query latest(user: User, db: State, class_id: Text) -> Asked? {
  claim if succeeds and result is some(shown) { is_true_to_the_rows(shown, db, user.id) }

  _ = access.attended_class(db, user, class_id)
  (id, _) = try db.latest_question(class_id)
  asked(db, user, id)
}

export query one(user: User, db: State, id: Text) -> Asked {
  claim if succeeds { result.id == id and is_true_to_the_rows(result, db, user.id) }

  asked(db, user, id)
}

// A tab that has heard of an open question hides the results that it has kept, until this is true.
// It isn't refused, since the tab goes on asking after its student is removed or the class deleted.
export query is_over(user: User, db: State, class_id: Text, id: Text) -> Bool {
  spec is_open = db.questions.row(id) is some(it) and it.class_id == class_id and it.stage.is_open()
  spec is_in_class =
    access.teaches(db, user.id, class_id) or access.studies_in(db, user.id, class_id)
  claim succeeds and result == (is_in_class and not is_open)

  access.is_over(db, user, class_id, id)
}

// It has the totals just when the question has closed and isn't hidden, and a group just when the
// student is in one.
spec fn is_true_to_the_rows(shown: Asked, db: State, student_id: Str) -> Bool {
  db.questions.row(shown.id) is some(saved)
    and saved.stage == shown.stage
    and (shown.outcome is not none) == (shown.stage is :closed and not hiding.is_hidden(db, saved))
    and (shown.outcome is not some(outcome) or is_outcome_of(outcome, db, shown.id))
    and is_group_of(shown.seat, db, shown.id, student_id)
}

// Its partners are all of the group's other members and nobody else, by their names in the class.
spec fn is_group_of(shown: OwnGroup?, db: State, id: Str, student_id: Str) -> Bool {
  groups = db.groups.row(id) else return shown is none
  match shown {
    some(it) => groups.get(it.group_number - 1) is some(group)
      and group.members.has(student_id)
      and it.table_name == group.table_name
      and it.is_visitor == (group.visitor_id == student_id)
      and db.questions.row(id) is some(question)
      and are_names_of(
        it.partners,
        db,
        question.class_id,
        group.members.filter(member => member != student_id),
      )
    none => every group in groups { not group.members.has(student_id) }
  }
}

spec fn are_names_of(names: [Text], db: State, class_id: Str, ids: [Text]) -> Bool {
  names.size == ids.size
    and every i in 0..ids.size { db.student_names.row((class_id, ids[i])) == names[i] }
}

// `correct` is none while an open question hides it.
pub data ClosedQuestion {
  key id: Text,
  number: Int,
  repeat_of: Int?,
  prompt: Text,
  first: Choice?,
  second: Choice?,
  correct: Int?,
}

// The questions that have closed, with the newest first. Every student's page runs this again after
// each save, so it doesn't count anyone else's answers.
export query earlier(user: User, db: State, class_id: Text) -> List<ClosedQuestion> {
  claim if succeeds {
    every it in result {
      db.questions.row(it.id) is some(saved)
        and saved.class_id == class_id
        and saved.stage is :closed
    }
  }

  _ = access.attended_class(db, user, class_id)
  closed = access.asked_questions(db, user, class_id).filter(((_, it)) => it.stage is :closed)
  closed.reversed().map(((id, question)) => ClosedQuestion {
    id,
    number: question.number,
    repeat_of: db.repeat_of(question),
    prompt: question.prompt,
    first: access.own_answer(db, user, id, :first),
    second: access.own_answer(db, user, id, :second),
    correct: access.revealed_key(db, user, id)?.correct_option(),
  })
}

pub fn asked(db: State, user: User, id: Str) -> Asked {
  claim if succeeds { result.id == id and is_true_to_the_rows(result, db, user.id) }

  question = access.question_to_answer(db, user, id)
  Asked {
    id,
    class_id: question.class_id,
    number: question.number,
    repeat_of: db.repeat_of(question),
    prompt: question.prompt,
    options: question.options.map(option => Text(option)),
    stage: question.stage,
    first: access.own_answer(db, user, id, :first),
    second: access.own_answer(db, user, id, :second),
    seat: own_group(db, user, question.class_id, id),
    outcome: access.revealed(db, user, id),
    open_id: hiding.hidden_by(db, question),
  }
}

fn own_group(db: State, user: User, class_id: Str, id: Str) -> OwnGroup? {
  proved require db.questions.row(id)?.class_id == class_id
  claim is_group_of(result, db, id, user.id)

  (group_number, group) = try access.own_group(db, user, id)
  partners = group.members.filter(member => member != user.id)
  OwnGroup {
    group_number,
    partners: partners.map(it => student_names.name_in(db, class_id, it)),
    table_name: group.table_name,
    is_visitor: group.visitor_id == user.id,
  }
}

// A student may change their answer until its round closes. The page says which round it showed, so
// that a first answer which arrives late isn't taken for a second.
export mutation answer(user: User, edit db: State, id: Text, round: Round, choice: Choice) {
  claim succeeds
    == (db.questions.row(id) is some(saved)
      and saved.stage == round.stage
      and choice < saved.options.size
      and access.studies_in(db, user.id, saved.class_id))
  claim if succeeds { saved_answer(db, id, round.number, user.id) == choice }
  claim db.answers.differs_only_at(old db.answers, (id, round.number, user.id))

  question = access.question_to_answer(db, user, id)
  if question.stage != round.stage {
    fail calls.invalid(
      if question.stage is :first_round {
        "The second round hasn't opened yet."
      } else {
        "The {round.name} round closed before your answer arrived, so it wasn't counted."
      }
    )
  }

  if choice >= question.options.size { fail calls.invalid("That isn't one of the options.") }
  db.answers.put((id, round.number, user.id), Private(user.id, choice))
}
