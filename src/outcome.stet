// A question's correct answer and the class's totals, which students don't see until it has closed.
import ../share/tally { Tally }
import ./figures
import ./question { AnswerKey, Question, Response }

// The correct option has no misunderstanding.
pub data Option { text: Text, misunderstanding: Text? }

pub data Outcome { options: List<Option>, correct: Int, explanation: Text, tally: Tally }

pub fn Outcome.new(question: Question, key: AnswerKey, responses: [Response]) -> Outcome {
  claim figures.is_tally_of(result.tally, responses, question.options.size)
  claim key.meanings[result.correct] is :correct
  claim result.options.size == question.options.size
  claim every i, option in result.options {
    option.text == question.options[i] and match key.meanings[i] {
      :correct => option.misunderstanding is none
      :misled_by(name) => option.misunderstanding == name
    }
  }

  Outcome {
    options: List.filled_by(question.options.size, i => Option {
      text: question.options[i],
      misunderstanding: key.meanings[i].misunderstanding(),
    }),
    correct: key.correct_option(),
    explanation: key.explanation,
    tally: count(responses, question.options.size),
  }
}

fn count(responses: [Response], options: Size) -> Tally {
  var tally = Tally {
    first: List.filled(options, 0),
    second: List.filled(options, 0),
    moves: List.filled(options, List.filled(options, 0)),
  }

  for response in responses {
    if response.first is some(from) { tally.first[from] += 1 }
    if response.second is some(to) { tally.second[to] += 1 }
    if (response.first, response.second) is (some(from), some(to)) { tally.moves[from][to] += 1 }
  }

  tally
}

test "someone who answered once is in that round's totals, and in no move" {
  tally = count(
    [
      Response { student_id: "ann", first: 0, second: 1 },
      Response { student_id: "bo", first: 1, second: 1 },
      Response { student_id: "cy", first: 0 },
      Response { student_id: "di", second: 1 },
    ],
    2,
  )

  expect tally == Tally { first: [2, 1], second: [0, 3], moves: [[0, 1], [0, 1]] }
  expect tally.answered_twice() == 2 and tally.changed_minds() == 1
  expect tally.started_on(0) == 1 and tally.ended_on(1) == 2
  expect tally.moved_to(1) == 1 and tally.moved_from(1) == 0 and tally.moved_from(0) == 1
}
