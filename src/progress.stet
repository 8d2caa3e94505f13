// What a teacher sees of the questions that she has asked.
import calls
import server/backend { User }
import ../share/terms { Choice, Stage }
import ./access
import ./comparison { Comparison }
import ./outcome { Outcome }
import ./pools
import ./question { Question, Response }
import ./saved_rows { are_the_responses, is_outcome_of }
import ./seating
import ./state { State }
import ./student_names
import ./tables

pub data Summary {
  key id: Text,
  number: Int,
  repeat_of: Int?,
  prompt: Text,
  stage: Stage,
  outcome: Outcome,
}

pub data Member { key id: Text, name: Text, first: Choice?, second: Choice? }

pub data Group { key number: Int, table_name: Text?, members: List<Member>, message_count: Int }

// How many of those who have answered would have someone to disagree with, each way. It gives away
// something of the totals, so it's for the teacher's own screen alone.
pub data Forecast { answered: Int, at_tables: Int, whole_room: Int }

// `awaited` names the students who haven't answered in the round that's open. `ungrouped` are those
// who answered alone, or only in the second round. There's a `forecast` during the first round, in
// a class that has tables. There's a `comparison` once a repeat has closed.
pub data Progress {
  question: Summary,
  awaited: List<Text>,
  groups: List<Group>,
  ungrouped: List<Member>,
  forecast: Forecast?,
  comparison: Comparison?,
}

fn Summary.new(
  db: State,
  user: User,
  id: Str,
  question: Question,
  responses: [Response],
) -> Summary {
  proved require identical(db.questions.row(id), some(question))
    and are_the_responses(responses, db, id)
  claim if succeeds { result.id == id and is_outcome_of(result.outcome, db, id) }

  Summary {
    id,
    number: question.number,
    repeat_of: db.repeat_of(question),
    prompt: question.prompt,
    stage: question.stage,
    outcome: Outcome(question, access.own_key(db, user, id), responses),
  }
}

// The newest comes first.
export query list(user: User, db: State, class_id: Text) -> List<Summary> {
  claim if succeeds {
    every it in result { is_outcome_of(it.outcome, db, it.id) }
  }

  claim if succeeds {
    every id: Text {
      if db.questions.row(id) is some(saved)
          and saved.class_id == class_id
          and saved.stage is not :draft {
        any it in result { it.id == id }
      }
    }
  }

  _ = access.taught_class(db, user, class_id)
  asked = access.asked_questions(db, user, class_id)
  asked
    .map(((id, question)) => Summary(db, user, id, question, access.responses(db, user, id)))
    .reversed()
}

export query one(user: User, db: State, id: Text) -> Progress {
  claim if succeeds { is_outcome_of(result.question.outcome, db, id) }
  claim if succeeds { comparison.is_comparison_of(result.comparison, db, id) }
  claim if succeeds {
    db.questions.row(id) is some(saved) and access.teaches(db, user.id, saved.class_id)
  }

  question = access.own_question(db, user, id)
  if question.stage is :draft { fail calls.not_found("This question hasn't been asked yet.") }

  responses = access.responses(db, user, id)
  members = Map.of(responses, it => (copy it.student_id, member(db, question.class_id, it)))
  groups = access.groups(db, user, id)
  grouped = Set.of(groups.flat_map(group => copy group.members))
  awaited = db.awaited(id, question).map(it => student_names.name_in(db, question.class_id, it))
  Progress {
    question: Summary(db, user, id, question, responses),
    awaited: awaited.sorted(),
    groups: List.filled_by(groups.size, i => Group {
      number: i + 1,
      table_name: groups[i].table_name,
      members: groups[i].members.map(
        it => members.get(it) else panic("everyone in a group has answered")
      ),
      message_count: db.messages.count_under((copy id, i + 1)),
    }),
    ungrouped: members.values().filter(it => not grouped.has(it.id)),
    forecast: forecast(db, question, responses),
    comparison: comparison.of(db, user, id, question, responses),
  }
}

fn forecast(db: State, question: Question, responses: [Response]) -> Forecast? {
  if question.stage is not :first_round { return none }
  in_use = tables.of_class(db, question.class_id)
  if in_use.is_empty() { return none }
  seated = seating.first_answers(db, question.class_id, in_use, responses)
  unseated = seating.first_answers(db, question.class_id, [], responses)
  Forecast {
    answered: seated.size,
    at_tables: pools.most_challenged(seated, in_use.size),
    whole_room: pools.most_challenged(unseated, 0),
  }
}

fn member(db: State, class_id: Str, response: Response) -> Member {
  Response { student_id, first, second } = response
  Member { id: student_id, name: student_names.name_in(db, class_id, student_id), first, second }
}
