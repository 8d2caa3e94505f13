// A teacher's report on which misunderstandings persist.
import calls
import server/backend { User }
import server/private_rows { Private }
import ./access
import ./persistence { Closed, Reading, Status }
import ./question { Misunderstanding }
import ./saved_rows { are_the_responses, saved_key }
import ./state { State }
import ./student_names
import ./wording { Spellings }

pub data Holder { key id: Text, name: Text, question_numbers: List<Int> }
pub data Report { key name: Text, status: Status, readings: List<Reading>, holders: List<Holder> }

// Those that need most attention come first.
export query report(user: User, db: State, class_id: Text) -> List<Report> {
  claim if succeeds {
    any questions: List<Closed> {
      are_the_closed(questions, db, class_id)
        and every it in result { is_report_on(it, questions, db, class_id) }
    }
  }

  claim if succeeds { leaves_none_out(result, db, class_id) }

  // The teacher isn't sent to help someone who has left.
  claim if succeeds {
    every it in result {
      (every holder in it.holders { db.students.row((class_id, holder.id)) is some(:enrolled) })
        and (it.status is :persists) == not it.holders.is_empty()
    }
  }

  reports(db, user, class_id, closed_questions(db, user, class_id))
}

pub fn closed_questions(db: State, user: User, class_id: Str) -> List<Closed> {
  claim if succeeds { are_the_closed(result, db, class_id) }

  _ = access.taught_class(db, user, class_id)
  closed = access.asked_questions(db, user, class_id).filter(((_, it)) => it.stage is :closed)
  questions = closed.map(((id, it)) => Closed {
    id,
    number: it.number,
    key: access.own_key(db, user, id),
    responses: access.responses(db, user, id),
  })

  prove every it in questions { is_as_saved(it, db, class_id) }
  questions
}

pub fn reports(db: State, user: User, class_id: Str, questions: [Closed]) -> List<Report> {
  proved require every question in questions {
    question.responses.all_distinct(it => it.student_id)
  }

  claim if succeeds {
    every report in result { is_report_on(report, questions, db, class_id) }
  }

  claim if succeeds { leaves_none_out(result, db, class_id) }

  in_class = Set.of(db.enrolled(class_id))
  names = access.known_misunderstandings(db, user, class_id)
  found = names.map(name => Report(db, class_id, name, questions, in_class))
  found.sorted_by(it => (Int(it.status), -it.holders.size, -(it.readings.last()?.after else 0)))
}

// `in_class` is `db.enrolled`, which is worked out once for all of a class's reports.
fn Report.new(
  db: State,
  class_id: Str,
  name: Str,
  questions: [Closed],
  in_class: Set<Text>,
) -> Report {
  proved require every question in questions {
    question.responses.all_distinct(it => it.student_id)
  }

  proved require every id: Text { in_class.has(id) == access.studies_in(db, id, class_id) }
  claim result.name == name and is_report_on(result, questions, db, class_id)

  trend = persistence.follow(name, questions, in_class)
  holders = trend.holders.map(it => Holder {
    id: it.student_id,
    name: student_names.name_in(db, class_id, it.student_id),
    question_numbers: it.question_numbers,
  })

  Report {
    name,
    status: trend.status,
    readings: trend.readings,
    holders: holders.sorted_by(it => it.name[..]),
  }
}

// Renames it in every question of the class. Giving it another's name merges the two.
export mutation rename(
  user: User,
  edit db: State,
  class_id: Text,
  old_name: Text,
  name: Misunderstanding,
) {
  known = access.known_misunderstandings(db, user, class_id)
  if not known.has(old_name) {
    fail calls.invalid("No question has that misunderstanding now. It may have been renamed.")
  }

  var others = Spellings.of(known.filter(it => it != old_name))
  new_name = Misunderstanding.of(others.settle(name))
    else fail calls.invalid("Name the misunderstanding.", field: "name")

  for id in db.question_ids(class_id) {
    var key = access.own_key(db, user, id)
    if not key.misunderstandings().has(old_name) { continue }

    // allow(slow-guard): Checking that one option is still correct looks at six at most.
    key.meanings = key.meanings.map(it => if it.misunderstanding() == old_name {
      :misled_by(new_name)
    } else {
      it
    })

    db.keys.put(id, Private(user.id, key))
  }
}

// ## What the claims mean

spec fn is_closed_in(db: State, class_id: Str, id: Str) -> Bool {
  db.questions.row(id) is some(saved) and saved.class_id == class_id and saved.stage is :closed
}

spec fn is_as_saved(question: Closed, db: State, class_id: Str) -> Bool {
  is_closed_in(db, class_id, question.id)
    and db.questions.row(question.id)?.number == question.number
    and identical(saved_key(db, question.id), some(question.key))
    and are_the_responses(question.responses, db, question.id)
}

// The class's closed questions and no others, in the order that they were asked.
spec fn are_the_closed(questions: [Closed], db: State, class_id: Str) -> Bool {
  (every it in questions { is_as_saved(it, db, class_id) })
    and (every id: Text {
      if is_closed_in(db, class_id, id) {
        any it in questions { it.id == id }
      }
    })
    and every i in 1..questions.size { questions[i - 1].number <= questions[i].number }
}

spec fn is_report_on(report: Report, questions: [Closed], db: State, class_id: Str) -> Bool {
  persistence.are_readings_of(report.readings, report.name, questions)
    and persistence.is_status_of(report.status, report.readings, report.holders.size)
    and (every it in report.holders {
      it.question_numbers == persistence.numbers_ended_on(report.name, questions, it.id)
    })
    and every student_id: Text {
      (persistence.persists_in(report.name, questions, student_id)
          and access.studies_in(db, student_id, class_id))
        == any it in report.holders { it.id == student_id }
    }
}

// Each misunderstanding that one of the class's questions names has a report.
spec fn leaves_none_out(listed: [Report], db: State, class_id: Str) -> Bool {
  every id: Text {
    if db.questions.row(id)?.class_id == class_id and saved_key(db, id) is some(key) {
      every meaning in key.meanings {
        if meaning is :misled_by(name) {
          any it in listed { it.name == name }
        }
      }
    }
  }
}
