// Follows a misunderstanding from question to question. A student is tested on it when they answer
// a question both times, and one of that question's options names it.
import ./question { AnswerKey, Response }

// A question that has closed.
pub data Closed { id: Text, number: Int, key: AnswerKey, responses: List<Response> }

// In order of how much they need the teacher's attention.
pub type Status =
  | persists  // Some student keeps ending on it.
  | survived  // Someone ended on it in the latest question, but nobody keeps doing so.
  | cleared   // Nobody ended on it in the latest question.
  | untested

// Of the students whom one question tested, how many held it before and after they argued.
pub data Reading { key question_id: Text, number: Int, tested: Int, before: Int, after: Int }

// A student who ended on it in two or more questions, including the latest that tested them.
pub data Holder { student_id: Text, question_numbers: List<Int> }

pub data Trend { status: Status, readings: List<Reading>, holders: List<Holder> }

// `questions` is in the order that they were asked.
pub fn follow(name: Str, questions: [Closed]) -> Trend {
  var readings = List<Reading>(), trails = Map<Text, Trail>()
  for question in questions {
    trials = trials_of(name, question)
    if trials.is_empty() { continue }
    readings.push(Reading {
      question_id: question.id,
      number: question.number,
      tested: trials.size,
      before: trials.count(it => it.held_before),
      after: trials.count(it => it.held_after),
    })

    for trial in trials {
      edit trail = trails.get_or_insert(trial.student_id, Trail {})
      trail.still_holds = trial.held_after
      if trial.held_after { trail.ended_on.push(question.number) }
    }
  }

  trails.retain((_, trail) => trail.still_holds and trail.ended_on.size >= 2)
  holders =
    trails.map((student_id, trail) => Holder { student_id, question_numbers: trail.ended_on })
  Trend { status: status_of(readings, holders), readings, holders }
}

data Trial { student_id: Text, held_before: Bool, held_after: Bool }
data Trail { ended_on: List<Int> = [], still_holds: Bool = false }

fn trials_of(name: Str, question: Closed) -> List<Trial> {
  reflects_it = question.key.meanings.map(meaning => meaning.misunderstanding() == name)
  if not reflects_it.has(true) { return [] }
  question.responses.filter_map(response => Trial {
    student_id: response.student_id,
    held_before: reflects_it[try response.first],
    held_after: reflects_it[try response.second],
  })
}

fn status_of(readings: [Reading], holders: [Holder]) -> Status {
  latest = readings.last() else return :untested
  if not holders.is_empty() { :persists } else if latest.after > 0 { :survived } else { :cleared }
}
