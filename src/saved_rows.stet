// For claims only: what the private rows hold, and what it means to report them truly.
import server/private_rows
import ../share/terms { Choice }
import ./figures
import ./outcome { Outcome }
import ./question { AnswerKey, Response }
import ./state { State }

pub spec fn saved_key(db: State, id: Str) -> AnswerKey? {
  stored = try db.keys.row(id)
  stored.read(private_rows.read_as(stored.owner))
}

pub spec fn saved_answer(db: State, id: Str, round: Int, student_id: Str) -> Choice? {
  stored = try db.answers.row((id, round, student_id))
  stored.read(private_rows.read_as(stored.owner))
}

// Everyone who answered the question is listed once, with what's saved for them, and nobody else
// is.
pub spec fn are_the_responses(listed: [Response], db: State, id: Str) -> Bool {
  listed.all_distinct(it => it.student_id)
    and every it in listed {
      it.first == saved_answer(db, id, 1, it.student_id)
        and it.second == saved_answer(db, id, 2, it.student_id)
        and (it.first is not none or it.second is not none)
    }
    and every student_id: Text {
      if db.answers.row((id, 1, student_id)) is not none
          or db.answers.row((id, 2, student_id)) is not none {
        any it in listed { it.student_id == student_id }
      }
    }
}

// It has the question's own correct option, and counts just the answers that are saved for it.
pub spec fn is_outcome_of(outcome: Outcome, db: State, id: Str) -> Bool {
  saved_key(db, id) is some(key)
    and key.meanings.get(outcome.correct) is some(:correct)
    and outcome.options.size == db.questions.row(id)?.options.size
    and any listed: List<Response> {
      are_the_responses(listed, db, id)
        and figures.is_tally_of(outcome.tally, listed, outcome.options.size)
    }
}
