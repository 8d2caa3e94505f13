fn class_of(choices: [Choice]) -> List<Answer> {
  List.filled_by(choices.size, i => Answer { student_id: "s{i}", choice: choices[i] })
}

fn grouped(choices: [Choice]) -> List<List<Choice>> {
  form_groups(class_of(choices)).map(group => group.map(it => it.choice).sorted())
}

test "an even split makes groups that all disagree" {
  expect grouped([0, 0, 0, 1, 1, 1]) == [[0, 1, 1], [0, 0, 1]]
  expect grouped([0, 0, 1, 1]) == [[0, 1], [0, 1]]
  expect grouped([0, 1, 0, 1, 0]) == [[0, 0, 1], [0, 1]]
}

test "scarce dissenters are spread out, in threes" {
  expect grouped([0, 0, 0, 0, 1, 2]) == [[0, 0, 1], [0, 0, 2]]
  expect grouped([3, 3, 3, 1]) == [[1, 3], [3, 3]]
}

test "a class that agrees is still grouped, and someone who answered alone isn't" {
  expect grouped([2, 2, 2, 2, 2]) == [[2, 2, 2], [2, 2]]
  expect grouped([2]).is_empty() and grouped([]).is_empty()
}

// How many of a group have someone to disagree with.
fn with_a_challenger(group: [Choice]) -> Int {
  if group.any(it => it != group[0]) { group.size } else { 0 }
}

// Tries every way to group the students, and gives the most that any of them challenges.
pub fn best_possible(choices: [Choice]) -> Int? {
  first = choices.first() else return 0
  var scores = List<Int>()
  for second in 1..choices.size {
    // A third who is the same as the second stands for a pair.
    for third in second..choices.size {
      var group: List<Choice> = [first, choices[second]], rest = List<Choice>()
      if third != second { group.push(choices[third]) }
      for i in 1..choices.size {
        if i != second and i != third { rest.push(choices[i]) }
      }

      if best_possible(rest) is some(score) { scores.push(score + with_a_challenger(group)) }
    }
  }

  scores.max()
}

test "no other grouping gives more students someone to disagree with" {
  set_time_limit(2m)
  (a, b, c, d) = (each(0..=9), each(0..=4), each(0..=3), each(0..=2))
  if not (2 <= a + b + c + d <= 9) { return }
  choices = List<Choice>.filled(b, 0)
    + List<Choice>.filled(a, 1)
    + List<Choice>.filled(d, 2)
    + List<Choice>.filled(c, 5)
  expect grouped(choices).sum(group => with_a_challenger(group)) == best_possible(choices)
}
