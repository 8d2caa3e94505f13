// Whether a right answer stuck: a closed repeat beside the question that it asked again. It names
// students and what they chose, so it's for the teacher's own screen alone.
import server/backend { User }
import ../share/terms { Choice }
import ./access
import ./question { Question, Response }
import ./state { State }
import ./student_names

// A student who ended right before, and began the repeat on the wrong option `first`.
pub data Lapse { key id: Text, name: Text, first: Choice }

// `counted` is how many answered the earlier question both times and ended right, and answered the
// repeat's first round. `lapses` has those of them who didn't begin right, by name.
pub data Comparison { counted: Int, began_right: Int, lapses: List<Lapse> }

// It's none unless the question is a repeat that has closed.
pub fn of(db: State, user: User, id: Str, repeat: Question, responses: [Response]) -> Comparison? {
  earlier_id = try repeat.earlier_id
  if repeat.stage is not :closed or not db.questions.has(earlier_id) { return none }

  learners = ended_right(db, user, earlier_id)
  correct = access.own_key(db, user, id).correct_option()
  counted = responses.filter(it => it.first is not none and learners.has(it.student_id))
  lapses = counted.filter(it => it.first != correct).map(it => Lapse {
    id: it.student_id,
    name: student_names.name_in(db, repeat.class_id, it.student_id),
    first: it.first else panic("everyone who is counted has a first answer"),
  })

  Comparison {
    counted: counted.size,
    began_right: counted.count(it => it.first == correct),
    lapses: lapses.sorted_by(it => it.name[..]),
  }
}

// The ids of those who answered the question both times, and ended right.
fn ended_right(db: State, user: User, id: Str) -> Set<Text> {
  correct = access.own_key(db, user, id).correct_option()
  right = access.responses(db, user, id).filter(it => it.first is not none and it.second == correct)
  Set.of(right.map(it => copy it.student_id))
}
