// Follows a misunderstanding from question to question. A student is tested on it when they answer
// a question both times, and one of that question's options names it.
import ../share/terms { Choice }
import ./question { AnswerKey, Response }

// A question that has closed.
pub data Closed { id: Text, number: Int, key: AnswerKey, responses: List<Response> }

// In order of how much they need the teacher's attention.
pub type Status =
  | persists  // Some student keeps ending on it.
  | survived  // Someone ended on it in the latest question, but nobody keeps doing so.
  | cleared   // Nobody ended on it in the latest question.
  | untested

// Of the students whom one question tested, how many held it before and after they argued.
pub data Reading { key question_id: Text, number: Int, tested: Int, before: Int, after: Int }

// A student who is still in the class, and ended on it in two or more questions, including the
// latest that tested them.
pub data Holder { student_id: Text, question_numbers: List<Int> }

pub data Trend { status: Status, readings: List<Reading>, holders: List<Holder> }

// `questions` is in the order that they were asked. Students who aren't `in_class` any more count
// in the readings, but aren't holders.
pub fn follow(name: Str, questions: [Closed], in_class: Set<Text>) -> Trend {
  proved require every question in questions {
    question.responses.all_distinct(it => it.student_id)
  }

  // It lists just the students in whom it persists, once each, with the questions that show it.
  claim result.holders.all_distinct(it => it.student_id)
  claim every student_id: Text {
    (in_class.has(student_id) and persists_in(name, questions, student_id))
      == any it in result.holders { it.student_id == student_id }
  }

  claim every it in result.holders {
    it.question_numbers == numbers_ended_on(name, questions, it.student_id)
  }

  claim are_readings_of(result.readings, name, questions)
  claim is_status_of(result.status, result.readings, result.holders.size)

  var readings = List<Reading>(), trails = Map<Text, Trail>()
  for done, question in questions {
    invariant every student_id: Text {
      is_trail_of(trails.get(student_id) else Trail {}, name, questions[..done], student_id)
    }

    invariant are_readings_of(readings, name, questions[..done])
    invariant not readings.is_empty() or trails.is_empty()

    trials = trials_of(name, question)
    if trials.is_empty() { continue }
    readings.push(Reading {
      question_id: question.id,
      number: question.number,
      tested: trials.size,
      before: trials.count(it => it.held_before),
      after: trials.count(it => it.held_after),
    })

    extend(edit trails, trials, question.number)
  }

  prove every student_id: Text {
    persists_in(name, questions, student_id)
      == (trails.get(student_id) is some(trail) and trail.still_holds and trail.ended_on.size >= 2)
  }

  trails.retain((id, trail) => in_class.has(id) and trail.still_holds and trail.ended_on.size >= 2)
  prove every student_id: Text {
    (in_class.has(student_id) and persists_in(name, questions, student_id))
      == trails.has(student_id)
  }

  holders =
    trails.map((student_id, trail) => Holder { student_id, question_numbers: trail.ended_on })
  prove every student_id: Text {
    trails.has(student_id) == any it in holders { it.student_id == student_id }
  }

  Trend { status: status_of(readings, holders), readings, holders }
}

data Trial { student_id: Text, held_before: Bool, held_after: Bool }
data Trail { ended_on: List<Int> = [], still_holds: Bool = false }

fn extend(edit trails: Map<Text, Trail>, trials: [Trial], number: Int) {
  proved require trials.all_distinct(it => it.student_id)
  claim every it in trials {
    is_extended(trails.get(it.student_id), (old trails).get(it.student_id), it, number)
  }

  claim every student_id: Text {
    trials.any(it => it.student_id == student_id)
      or identical(trails.get(student_id), (old trails).get(student_id))
  }

  for done, trial in trials {
    invariant every it in trials[..done] {
      is_extended(trails.get(it.student_id), (old trails).get(it.student_id), it, number)
    }

    invariant every student_id: Text {
      trials[..done].any(it => it.student_id == student_id)
        or identical(trails.get(student_id), (old trails).get(student_id))
    }

    edit trail = trails.get_or_insert(trial.student_id, Trail {})
    trail.still_holds = trial.held_after
    if trial.held_after { trail.ended_on.push(number) }
  }
}

fn trials_of(name: Str, question: Closed) -> List<Trial> {
  proved require question.responses.all_distinct(it => it.student_id)
  claim result.all_distinct(it => it.student_id)
  claim every student_id: Text {
    was_tested(name, question, student_id) == result.any(it => it.student_id == student_id)
  }

  claim every it in result { it.held_after == ended_on(name, question, it.student_id) }
  claim result.size == question.responses.count(it => is_tested(name, question, it))
  claim result.count(it => it.held_before) == question.responses.count(
    it => is_tested(name, question, it) and reflects(name, question, it.first)
  )
  claim result.count(it => it.held_after) == question.responses.count(
    it => is_tested(name, question, it) and reflects(name, question, it.second)
  )

  reflects_it = question.key.meanings.map(meaning => meaning.misunderstanding() == name)
  if not reflects_it.has(true) { return [] }
  question.responses.filter_map(response => Trial {
    student_id: response.student_id,
    held_before: reflects_it[try response.first],
    held_after: reflects_it[try response.second],
  })
}

fn status_of(readings: [Reading], holders: [Holder]) -> Status {
  latest = readings.last() else return :untested
  if not holders.is_empty() { :persists } else if latest.after > 0 { :survived } else { :cleared }
}

// ## What the claims mean

spec fn reflects(name: Str, question: Closed, choice: Choice?) -> Bool {
  choice is some(option)
    and question.key.meanings.get(option) is some(:misled_by(its))
    and its == name
}

spec fn is_tested(name: Str, question: Closed, response: Response) -> Bool {
  response.first is not none
    and response.second is not none
    and any meaning in question.key.meanings { meaning is :misled_by(its) and its == name }
}

spec fn was_tested(name: Str, question: Closed, student_id: Str) -> Bool {
  any it in question.responses {
    it.student_id == student_id and is_tested(name, question, it)
  }
}

spec fn ended_on(name: Str, question: Closed, student_id: Str) -> Bool {
  any it in question.responses {
    it.student_id == student_id
      and is_tested(name, question, it)
      and reflects(name, question, it.second)
  }
}

spec fn ended_on_latest(name: Str, questions: [Closed], student_id: Str) -> Bool {
  questions.filter(it => was_tested(name, it, student_id)).last() is some(latest)
    and ended_on(name, latest, student_id)
}

// So nobody is named for a single slip, or for questions in which they weren't offered it.
pub spec fn persists_in(name: Str, questions: [Closed], student_id: Str) -> Bool {
  questions.count(it => ended_on(name, it, student_id)) >= 2
    and ended_on_latest(name, questions, student_id)
}

spec fn is_reading_of(reading: Reading, name: Str, question: Closed) -> Bool {
  reading.question_id == question.id
    and reading.number == question.number
    and reading.tested == question.responses.count(it => is_tested(name, question, it))
    and reading.before == question.responses.count(
      it => is_tested(name, question, it) and reflects(name, question, it.first)
    )
    and reading.after == question.responses.count(
      it => is_tested(name, question, it) and reflects(name, question, it.second)
    )
}

// There's one for each question that tested anyone.
pub spec fn are_readings_of(readings: [Reading], name: Str, questions: [Closed]) -> Bool {
  telling =
    questions.filter(question => question.responses.count(it => is_tested(name, question, it)) > 0)
  readings.size == telling.size
    and every i in 0..readings.size { is_reading_of(readings[i], name, telling[i]) }
}

pub spec fn is_status_of(status: Status, readings: [Reading], holders: Int) -> Bool {
  match status {
    :persists => holders > 0
    :survived => holders == 0 and readings.last() is some(latest) and latest.after > 0
    :cleared => holders == 0 and readings.last() is some(latest) and latest.after == 0
    :untested => holders == 0 and readings.is_empty()
  }
}

pub spec fn numbers_ended_on(name: Str, questions: [Closed], student_id: Str) -> [Int] {
  questions.filter(it => ended_on(name, it, student_id)).map(it => it.number)
}

// ## For the proofs

spec fn is_trail_of(trail: Trail, name: Str, questions: [Closed], student_id: Str) -> Bool {
  trail.still_holds == ended_on_latest(name, questions, student_id)
    and trail.ended_on == numbers_ended_on(name, questions, student_id)
}

spec fn is_extended(later: Trail?, earlier: Trail?, trial: Trial, number: Int) -> Bool {
  later is some(trail)
    and trail.still_holds == trial.held_after
    and trail.ended_on == (earlier?.ended_on else []) + if trial.held_after { [number] } else { [] }
}
