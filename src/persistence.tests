import ../share/terms { Choice }

// Each of `answers` is one student's, as in "AB" for A and then B, or "A-" for no second answer.
// Options A and D both reflect "heavy", B is correct, and C reflects "small".
fn closed(number: Int, answers: [Str]) -> Closed {
  key = AnswerKey {
    meanings: [:misled_by("heavy"), :correct, :misled_by("small"), :misled_by("heavy")],
    explanation: "",
  }

  responses = List.filled_by(answers.size, i => Response {
    student_id: "s{i}",
    first: Choice.of(Int(answers[i][0]) - 'A'),
    second: Choice.of(Int(answers[i][1]) - 'A'),
  })

  Closed { id: "q{number}", number, key, responses }
}

// The first two students are still in the class.
fn trend_of(name: Str, questions: [Closed]) -> Trend {
  follow(name, questions, Set.of([Text("s0"), Text("s1")]))
}

test "a reading counts every option that reflects it, among those who answered twice" {
  trend = trend_of("heavy", [closed(1, ["AB", "DA", "DC", "BB", "A-", "-A"])])
  expect trend.readings
    == [Reading { question_id: "q1", number: 1, tested: 4, before: 3, after: 1 }]
  expect trend.status is :survived
}

test "it persists in a student who ends on it twice, even if they miss a later question" {
  trend =
    trend_of("heavy", [closed(1, ["AA", "AA"]), closed(2, ["BD", "AB"]), closed(3, ["B-", "BB"])])
  expect trend.holders == [Holder { student_id: "s0", question_numbers: [1, 2] }]
  expect trend.status is :persists
}

test "it persists in a student who gave it up and went back to it" {
  trend = trend_of("heavy", [closed(1, ["AA"]), closed(2, ["AB"]), closed(3, ["AA"])])
  expect trend.holders == [Holder { student_id: "s0", question_numbers: [1, 3] }]
}

test "it doesn't persist if different students end on it, or if they have since given it up" {
  expect trend_of("heavy", [closed(1, ["AA", "BB"]), closed(2, ["AB", "AA"])]).status is :survived
  expect trend_of("heavy", [closed(1, ["AA"]), closed(2, ["AA"]), closed(3, ["AB"])]).status
    is :cleared
}

test "a question tests nobody if it doesn't offer it, or if nobody answered twice" {
  expect trend_of("spin", [closed(1, ["AA"])]).status is :untested
  expect trend_of("heavy", [closed(1, ["A-", "-A"])]).status is :untested
  expect trend_of("heavy", []).status is :untested
}

test "a student who has left counts in the readings, but it doesn't persist in them" {
  trend = trend_of("heavy", [closed(1, ["BB", "BB", "AA"]), closed(2, ["BB", "BB", "AA"])])
  expect trend.holders.is_empty() and trend.status is :survived
  expect trend.readings.map(it => (it.after, it.tested)) == [(1, 3), (1, 3)]
}
