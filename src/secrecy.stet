// Proofs that a student's screen gives nothing away before the second round closes. Each asks for a
// question, changes a secret, and asks again. Nothing calls them. secrecy.tests tries the other
// routes.
import calls { CallError }
import server/backend { User }
import server/private_rows { Private }
import ../share/terms { Choice }
import ./answering { Asked }
import ./question { AnswerKey }
import ./state { State }

// A refusal could give a secret away too.
type Reply = shown(Asked) | refused(CallError)

fn reply(db: State, user: User, id: Str) -> Reply {
  :shown(answering.asked(db, user, id) catch refusal { return :refused(refusal) })
}

pub fn key_is_hidden(
  edit db: State,
  user: User,
  id: Str,
  other_key: Private<AnswerKey>,
) -> ProofOnly<Bool> fails nothing {
  claim result

  if db.questions.get(id)?.stage == :closed { return proof_only(true) }
  before = reply(db, user, id)
  db.keys.put(id, other_key)
  after = reply(db, user, id)
  proof_only(identical(before, after))
}

// The groups stay as they are here. Who is in them does depend on the first round's answers.
pub fn classmates_answers_are_hidden(
  edit db: State,
  user: User,
  id: Str,
  round: Int,
  classmate_id: Str,
  other_answer: Private<Choice>,
) -> ProofOnly<Bool> fails nothing {
  claim result

  if db.questions.get(id)?.stage == :closed or classmate_id == user.id { return proof_only(true) }
  before = reply(db, user, id)
  db.answers.put((id, round, classmate_id), other_answer)
  after = reply(db, user, id)
  proof_only(identical(before, after))
}
