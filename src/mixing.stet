// What it means for groups to mix answers as well as they can, and how well that is. A student is
// challenged if someone in their group chose differently.
import ../share/terms { Choice, most_options }
import ./grouping { Answer }

// The store asks this of the groups that are about to be saved.
pub fn is_best(groups: [List<Answer>]) -> Bool {
  spec members = groups.flat_map(group => group)
  claim if result {
    every other: List<List<Answer>> {
      if is_grouping(other, members) { challenged(other) <= challenged(groups) }
    }
  }

  // `form_groups` claims to meet one, so its groups are never refused.
  claim if meets_a_ceiling(groups, members) { result }

  everyone = groups.flat_map(group => copy group)
  reached = count_challenged(groups)
  for choice in 0..most_options {
    dissenters = everyone.count(it => it.choice != choice)
    most = if everyone.size == 3 * dissenters + 1 {
      everyone.size - 2
    } else {
      min(everyone.size, 3 * dissenters)
    }

    if reached == most {
      prove every other: List<List<Answer>> {
        if is_grouping(other, members) { challenged(other) <= most }
      } by {
        nothing_beats_the_ceiling(other, members, choice)
      }

      return true
    }
  }

  false
}

pub fn count_challenged(groups: [List<Answer>]) -> Int {
  claim result == challenged(groups)

  groups.sum(group => if group.any(it => it.choice != group[0].choice) { group.size } else { 0 })
}

// Everyone is in exactly one group of two or three, and nobody else is in any.
pub spec fn is_grouping(groups: [List<Answer>], answers: [Answer]) -> Bool {
  is_permutation(groups.flat_map(group => group), answers)
    and every group in groups { 2 <= group.size <= 3 }
}

// How many places in the groups this answer takes up.
pub spec fn places_in(groups: [List<Answer>], answer: Answer) -> Int {
  groups.flat_map(group => group).count(it => it == answer)
}

pub spec fn is_mixed(group: [Answer]) -> Bool {
  any it in group { it.choice != group[0].choice }
}

pub spec fn challenged(groups: [List<Answer>]) -> Int {
  groups.sum(group => if is_mixed(group) { group.size } else { 0 })
}

// The most students that can be challenged, if all but `dissenters` of them chose alike. A mixed
// group holds a dissenter and at most two others, and nobody can be left over on their own.
pub spec fn ceiling(students: Int, dissenters: Int) -> Int {
  if students == 3 * dissenters + 1 { students - 2 } else { min(students, 3 * dissenters) }
}

pub spec fn meets_a_ceiling(groups: [List<Answer>], answers: [Answer]) -> Bool {
  any choice in 0..most_options {
    challenged(groups) == ceiling(answers.size, answers.count(it => it.choice != choice))
  }
}

pub proof fn nothing_beats_the_ceiling(groups: [List<Answer>], answers: [Answer], choice: Choice) {
  require is_grouping(groups, answers)
  claim challenged(groups) <= ceiling(answers.size, answers.count(it => it.choice != choice))

  bounds(groups, choice)
}

proof fn bounds(groups: [List<Answer>], choice: Choice) {
  require every group in groups { 2 <= group.size <= 3 }

  spec everyone = groups.flat_map(group => group)
  claim challenged(groups) <= 3 * everyone.count(it => it.choice != choice)
  claim challenged(groups) == everyone.size or challenged(groups) <= everyone.size - 2

  if groups.size > 0 { bounds(groups[..groups.size - 1], choice) }
}
