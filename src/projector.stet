// What the teacher shows the whole room. She is the one signed in, but students are the ones
// looking, so the answer and the totals come by the same way as theirs do.
import server/backend { User }
import ../share/terms { Round, Stage }
import ./access
import ./outcome { Outcome }
import ./question { Question }
import ./saved_rows { is_outcome_of }
import ./state { State }
import ./student_names
import ./tables

pub data Group { table_name: Text?, names: List<Text> }

// `answered` and `awaited` count students in the round that's open.
pub data OnScreen {
  key id: Text,
  number: Int,
  repeat_of: Int?,
  prompt: Text,
  options: List<Text>,
  stage: Stage,
  answered: Int,
  awaited: Int,
  groups: List<Group>,
  outcome: Outcome?,
}

pub data Slide { question: OnScreen?, next_draft_id: Text?, has_tables: Bool }

export query slide(user: User, db: State, class_id: Text) -> Slide {
  claim if succeeds and result.question is some(shown) and shown.outcome is some(outcome) {
    is_outcome_of(outcome, db, shown.id)
  }

  next_draft_id = access.drafts(db, user, class_id).keys().first()
  has_tables = not tables.of_class(db, class_id).is_empty()
  (id, question) = db.latest_question(class_id)
    else return Slide { question: none, next_draft_id, has_tables }
  Slide { question: on_screen(db, user, id, question), next_draft_id, has_tables }
}

fn on_screen(db: State, user: User, id: Str, question: Question) -> OnScreen {
  round = if question.stage is :first_round { Round.first } else { Round.second }
  OnScreen {
    id,
    number: question.number,
    repeat_of: db.repeat_of(question),
    prompt: question.prompt,
    options: question.options.map(option => Text(option)),
    stage: question.stage,
    answered: db.answers.count_under((Text(id), round.number)),
    awaited: db.awaited(id, question).size,
    groups: access.groups(db, user, id).map(group => Group {
      table_name: group.table_name,
      names: group.members.map(it => student_names.name_in(db, question.class_id, it)),
    }),
    outcome: access.revealed(db, user, id),
  }
}
