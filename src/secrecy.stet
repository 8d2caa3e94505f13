// Proofs that neither a student's screen nor the projector gives anything away before the second
// round closes. Each calls a query, changes a secret, and calls it again. Nothing calls them.
// secrecy.tests tries the other routes.
//
// The groups stay as they are here. Who is in them does depend on the first round's answers.
import server/backend { User }
import server/private_rows { Private }
import ../share/terms { Choice }
import ./answering { Asked, ClosedQuestion }
import ./classes { AttendedClass, MyClasses, TaughtClass }
import ./discussion { Message }
import ./projector { Slide }
import ./question { AnswerKey, Question }
import ./seating { OwnSeat }
import ./state { State }

// What those screens ask the server about a class. Add a case for each new query of theirs.
pub type Query =
  | my_classes
  | attended_class(class_id: Text)
  | own_seat(class_id: Text)
  | latest(class_id: Text)
  | earlier(class_id: Text)
  | one(id: Text)
  | is_over(class_id: Text, id: Text)
  | messages(id: Text, group_number: Int)
  | taught_class(class_id: Text)
  | slide(class_id: Text)

// It doesn't matter who is asking, since the teacher is the one signed in at the projector.
pub fn key_is_hidden(
  edit db: State,
  user: User,
  query: Query,
  id: Str,
  other_key: Private<AnswerKey>,
) -> ProofOnly<Bool> fails nothing {
  claim result

  if has_closed(db, id) and not has_the_open_wording(db, id) { return proof_only(true) }
  before = reply(() => run(db, user, query))
  db.keys.put(id, other_key)
  after = reply(() => run(db, user, query))
  proof_only(identical(before, after))
}

// A closed question's totals are left out here. `is_outcome_of` says that they count only its own
// answers.
pub fn classmates_answers_are_hidden(
  edit db: State,
  user: User,
  query: Query,
  id: Str,
  round: Int,
  classmate_id: Str,
  other_answer: Private<Choice>,
) -> ProofOnly<Bool> fails nothing {
  claim result

  if query is :slide(_) or shows_totals(db, query) or classmate_id == user.id {
    return proof_only(true)
  }

  before = reply(() => run(db, user, query))
  db.answers.put((id, round, classmate_id), other_answer)
  after = reply(() => run(db, user, query))
  proof_only(identical(before, after))
}

// The projector does count who has answered, so this changes an answer that's already there.
pub fn projector_hides_answers(
  edit db: State,
  user: User,
  class_id: Text,
  key: (Text, Int, Text),
  other_answer: Private<Choice>,
) -> ProofOnly<Bool> fails nothing {
  claim result

  if shows_totals(db, :slide(class_id)) or not db.answers.has(key) { return proof_only(true) }
  before = reply(() => run(db, user, :slide(class_id)))
  spec unchanged = db
  db.answers.put(key, other_answer)

  // The same students have answered, so the same ones are awaited.
  if db.latest_question(class_id) is some((id, question)) {
    proof same_are_awaited(unchanged, db, id, question)
  }

  after = reply(() => run(db, user, :slide(class_id)))
  proof_only(identical(before, after))
}

proof fn same_are_awaited(one: State, other: State, id: Text, question: Question) {
  require identical(one.students, other.students)
  require every key: (Text, Int, Text) { one.answers.has(key) == other.answers.has(key) }
  claim if one.awaited(id, question) returns first and other.awaited(id, question) returns second {
    first.size == second.size
  }
}

fn has_closed(db: State, id: Str) -> Bool { db.questions.get(id)?.stage == :closed }

// This doesn't call hiding.stet, so that one slip can't be in both the code and its proof.
fn has_the_open_wording(db: State, id: Str) -> Bool {
  closed = db.questions.get(id) else return false
  (_, open) = db.open_question(closed.class_id) else return false
  open.prompt == closed.prompt
}

fn shows_totals(db: State, query: Query) -> Bool {
  match query {
    :one(id) => has_closed(db, id)
    :latest(class_id) | :slide(class_id) =>
      db.latest_question(class_id) is some((id, _)) and has_closed(db, id)
    else => false
  }
}

type Shown =
  | my_classes(MyClasses)
  | attended_class(AttendedClass)
  | own_seat(OwnSeat)
  | asked(Asked?)
  | earlier(List<ClosedQuestion>)
  | is_over(Bool)
  | messages(List<Message>)
  | taught_class(TaughtClass)
  | slide(Slide)

fn run(db: State, user: User, query: Query) -> Shown {
  match query {
    :my_classes => :my_classes(classes.mine(user, db))
    :attended_class(class_id) => :attended_class(classes.attended(user, db, class_id))
    :own_seat(class_id) => :own_seat(seating.own(user, db, class_id))
    :latest(class_id) => :asked(answering.latest(user, db, class_id))
    :earlier(class_id) => :earlier(answering.earlier(user, db, class_id))
    :one(id) => :asked(answering.one(user, db, id))
    :is_over(class_id, id) => :is_over(answering.is_over(user, db, class_id, id))
    :messages(id, group_number) => :messages(discussion.messages(user, db, id, group_number))
    :taught_class(class_id) => :taught_class(classes.taught(user, db, class_id))
    :slide(class_id) => :slide(projector.slide(user, db, class_id))
  }
}

// A refusal could give a secret away too.
type Reply<E> = shown(Shown) | refused(E)

fn reply<E>(call: fn() -> Shown fails E) -> Reply<E> {
  :shown(call() catch refusal { return :refused(refusal) })
}
