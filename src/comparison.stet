// Whether a right answer stuck: a closed repeat beside the question that it asked again. It names
// students and what they chose, so it's for the teacher's own screen alone.
import server/backend { User }
import ../share/terms { Choice }
import ./access
import ./question { Question, Response }
import ./saved_rows { are_the_responses, saved_answer, saved_key }
import ./state { State }
import ./student_names

// A student who ended right before, and began the repeat on the wrong option `first`.
pub data Lapse { key id: Text, name: Text, first: Choice }

// `counted` is how many answered the earlier question both times and ended right, and answered the
// repeat's first round. `lapses` has those of them who didn't begin right, by name.
pub data Comparison { counted: Int, began_right: Int, lapses: List<Lapse> }

// It's none unless the question is a repeat that has closed.
pub fn of(db: State, user: User, id: Str, repeat: Question, responses: [Response]) -> Comparison? {
  proved require identical(db.questions.row(id), some(repeat))
    and are_the_responses(responses, db, id)
  claim if succeeds { is_comparison_of(result, db, id) }

  earlier_id = try repeat.earlier_id
  if repeat.stage is not :closed or not db.questions.has(earlier_id) { return none }

  learners = ended_right(db, user, earlier_id)
  correct = access.own_key(db, user, id).correct_option()
  counted = responses.filter(it => it.first is not none and learners.has(it.student_id))
  prove every it in responses {
    is_counted(db, id, earlier_id, it.student_id)
        == (it.first is not none and learners.has(it.student_id))
      and is_right(db, id, 1, it.student_id) == (it.first == correct)
  }

  shown = Comparison {
    counted: counted.size,
    began_right: counted.count(it => it.first == correct),
    lapses: named(db, repeat.class_id, counted.filter(it => it.first != correct)),
  }

  prove shown.counted == responses.count(it => is_counted(db, id, earlier_id, it.student_id))
  prove shown.began_right == responses.count(
    it => is_counted(db, id, earlier_id, it.student_id) and is_right(db, id, 1, it.student_id)
  )
  prove names_the_others(shown.lapses, db, repeat.class_id, id, earlier_id)
  shown
}

fn named(db: State, class_id: Str, wrong: [Response]) -> List<Lapse> {
  proved require wrong.all_distinct(it => it.student_id)
  claim result.size == wrong.size and result.all_distinct(it => it.id)
  claim every response in wrong {
    any it in result { it.id == response.student_id }
  }

  claim every it in result {
    db.student_names.row((class_id, it.id)) == it.name
      and any response in wrong { response.student_id == it.id and response.first == it.first }
  }

  lapses = wrong.map(it => Lapse {
    id: it.student_id,
    name: student_names.name_in(db, class_id, it.student_id),
    first: it.first else panic("everyone who is counted has a first answer"),
  })

  lapses.sorted_by(it => it.name[..])
}

// The ids of those who answered the question both times, and ended right.
fn ended_right(db: State, user: User, id: Str) -> Set<Text> {
  claim if succeeds {
    every student_id: Text { result.has(student_id) == had_it_right(db, id, student_id) }
  }

  correct = access.own_key(db, user, id).correct_option()
  right = access.responses(db, user, id).filter(it => it.first is not none and it.second == correct)
  Set.of(right.map(it => copy it.student_id))
}

// ## What the claims mean

spec fn is_right(db: State, id: Str, round: Int, student_id: Str) -> Bool {
  saved_answer(db, id, round, student_id) is some(choice)
    and saved_key(db, id) is some(key)
    and key.meanings.get(choice) is some(:correct)
}

spec fn had_it_right(db: State, id: Str, student_id: Str) -> Bool {
  saved_answer(db, id, 1, student_id) is not none and is_right(db, id, 2, student_id)
}

spec fn is_counted(db: State, id: Str, earlier_id: Str, student_id: Str) -> Bool {
  had_it_right(db, earlier_id, student_id) and saved_answer(db, id, 1, student_id) is not none
}

// There's one just for a closed repeat whose earlier question is still there.
pub spec fn is_comparison_of(shown: Comparison?, db: State, id: Str) -> Bool {
  repeat = db.questions.row(id) else return false
  earlier_id = repeat.earlier_id else return shown is none
  if repeat.stage is not :closed or db.questions.row(earlier_id) is none { return shown is none }
  shown is some(it)
    and counts_each_once(it, db, id, earlier_id)
    and names_the_others(it.lapses, db, repeat.class_id, id, earlier_id)
    and it.began_right + it.lapses.size == it.counted
}

spec fn counts_each_once(shown: Comparison, db: State, id: Str, earlier_id: Str) -> Bool {
  any everyone: List<Response> {
    are_the_responses(everyone, db, id)
      and shown.counted == everyone.count(it => is_counted(db, id, earlier_id, it.student_id))
      and shown.began_right == everyone.count(
        it => is_counted(db, id, earlier_id, it.student_id) and is_right(db, id, 1, it.student_id)
      )
  }
}

spec fn names_the_others(
  lapses: [Lapse],
  db: State,
  class_id: Str,
  id: Str,
  earlier_id: Str,
) -> Bool {
  lapses.all_distinct(it => it.id)
    and (every it in lapses {
      saved_answer(db, id, 1, it.id) == it.first
        and db.student_names.row((class_id, it.id)) == it.name
    })
    and every student_id: Text {
      (is_counted(db, id, earlier_id, student_id) and not is_right(db, id, 1, student_id))
        == any it in lapses { it.id == student_id }
    }
}
