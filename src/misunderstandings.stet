// A teacher's report on which misunderstandings persist.
import calls
import server/backend { User }
import server/private_rows { Private }
import ./access
import ./account
import ./persistence { Closed, Reading, Status }
import ./question { Misunderstanding }
import ./state { State }
import ./wording

pub data Holder { key id: Text, name: Text, question_numbers: List<Int> }
pub data Report { key name: Text, status: Status, readings: List<Reading>, holders: List<Holder> }

// Those that need most attention come first.
export query report(user: User, db: State, class_id: Text) -> List<Report> {
  reports(db, user, class_id, closed_questions(db, user, class_id))
}

pub fn closed_questions(db: State, user: User, class_id: Str) -> List<Closed> {
  _ = access.taught_class(db, user, class_id)
  closed = access.asked_questions(db, user, class_id).filter((_, it) => it.stage is :closed)
  closed.map((id, it) => Closed {
    id,
    number: it.number,
    key: access.own_key(db, user, id),
    responses: access.responses(db, user, id),
  })
}

pub fn reports(db: State, user: User, class_id: Str, questions: [Closed]) -> List<Report> {
  found = access.known_misunderstandings(db, user, class_id).map(name => {
    trend = persistence.follow(name, questions)
    holders = trend.holders.map(it => Holder {
      id: it.student_id,
      name: account.name_of(db, it.student_id),
      question_numbers: it.question_numbers,
    })

    Report {
      name,
      status: trend.status,
      readings: trend.readings,
      holders: holders.sorted_by(it => it.name[..]),
    }
  })

  found.sorted_by(it => (Int(it.status), -it.holders.size, -(it.readings.last()?.after else 0)))
}

// Renames it in every question of the class. Giving it another's name merges the two.
export mutation rename(
  user: User,
  edit db: State,
  class_id: Text,
  old_name: Text,
  name: Misunderstanding,
) {
  known = access.known_misunderstandings(db, user, class_id)
  if not known.has(old_name) {
    fail calls.invalid("No question has that misunderstanding now. It may have been renamed.")
  }

  new_name = Misunderstanding.of(wording.usual_spelling(name, known.filter(it => it != old_name)))
    else fail calls.invalid("Name the misunderstanding.", field: "name")

  for id in db.question_ids(class_id) {
    var key = access.own_key(db, user, id)
    if not key.misunderstandings().has(old_name) { continue }
    key.meanings = key.meanings.map(it => if it.misunderstanding() == old_name {
      :misled_by(new_name)
    } else {
      it
    })

    db.keys.put(id, Private(user.id, key))
  }
}
