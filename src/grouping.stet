// Puts students into groups of two or three, mixing different answers wherever it can. It isn't
// told which answer is correct, so the groups can't give that away.
import ../share/terms { Choice, most_options }
import ./mixing { ceiling, challenged, is_grouping, is_mixed, meets_a_ceiling, places_in }

pub data Answer { student_id: Text, choice: Choice }

// Students who chose alike are taken in the order given, so shuffle them for new partners.
pub fn form_groups(answers: [Answer]) -> List<List<Answer>> {
  // Everyone is in exactly one group of two or three, unless they answered alone.
  claim if answers.size < 2 { result.is_empty() } else { is_grouping(result, answers) }

  // No other grouping gives more students someone to disagree with.
  claim every other: List<List<Answer>> {
    if is_grouping(other, answers) { challenged(other) <= challenged(result) }
  }

  // There are as few groups as there can be, and the threes come first.
  claim if answers.size >= 2 { result.size == answers.size.ceil_div(3) }
  claim every i in 0..result.size {
    (result[i].size == 3) == (i < answers.size - 2 * result.size)
  }

  // The store's check, `mixing.is_best`, accepts them.
  claim meets_a_ceiling(result, result.flat_map(group => group))

  if answers.size < 2 { return [] }

  favorite = most_chosen(answers)
  line = dissenters_first(answers, favorite)
  dissenters = answers.size - times_chosen(answers, favorite)

  // When dissenters are scarce, threes let most of the others meet one. Making pairs when they
  // aren't would tell the room about the totals.
  group_count = answers.size.ceil_div(3)
  groups = deal(line, group_count)
  proof places_make_a_permutation(groups, answers)

  // With enough dissenters, every group is mixed. With too few, each is in a different group.
  if dissenters >= group_count {
    prove every i in 0..group_count {
      line[i].choice != line[last_dealt(line.size, group_count, i)].choice
    } by {
      partners_differ(line, favorite, dissenters, group_count, i)
    }

    prove every i in 0..group_count { groups[i][0].choice != groups[i][groups[i].size - 1].choice }
    proof first_groups_are_mixed(groups, answers.size - 2 * group_count, group_count)
  } else {
    proof first_groups_are_mixed(groups, answers.size - 2 * group_count, dissenters)
  }

  // Either way they reach the ceiling, which no grouping can beat.
  prove challenged(groups) == ceiling(answers.size, dissenters)
  prove groups.flat_map(group => group).count(it => it.choice != favorite) == dissenters
  prove every other: List<List<Answer>> {
    if is_grouping(other, answers) { challenged(other) <= ceiling(answers.size, dissenters) }
  } by {
    mixing.nothing_beats_the_ceiling(other, answers, favorite)
  }

  groups
}

// The room can count the groups and see their sizes, so those mustn't depend on what anyone chose.
pub proof fn sizes_hide_the_totals(answers: [Answer], other_answers: [Answer]) {
  require answers.size == other_answers.size
  claim if form_groups(answers) returns groups and form_groups(other_answers) returns others {
    groups.size == others.size and every i in 0..groups.size { groups[i].size == others[i].size }
  }
}

// Lines everyone up so that those who chose alike are together, and the favorite's are last.
fn dissenters_first(answers: [Answer], favorite: Choice) -> List<Answer> {
  claim is_permutation(result, answers)
  claim is_lined_up(result, favorite, answers.size - times_chosen(answers, favorite))
  claim every choice: Choice {
    times_chosen(result, choice) == times_chosen(answers, choice)
  }

  dissenters = answers.filter(it => it.choice != favorite).sorted_by(it => it.choice)
  others = answers.filter(it => it.choice == favorite)
  prove dissenters.size == answers.size - times_chosen(answers, favorite)
  line = dissenters + others
  line
}

fn most_chosen(answers: [Answer]) -> Choice {
  claim every choice: Choice {
    times_chosen(answers, choice) <= times_chosen(answers, result)
  }

  var best: Choice = 0
  for choice in 0..most_options {
    if times_chosen(answers, choice) > times_chosen(answers, best) { best = choice }
  }

  best
}

fn times_chosen(answers: [Answer], choice: Int) -> Int { answers.count(it => it.choice == choice) }

// Deals the line out like cards, so that neighbors in it go to different groups.
fn deal(line: [Answer], count: Size) -> List<List<Answer>> {
  proved require 2 * count <= line.size <= 3 * count
  claim result.size == count
  claim every i in 0..count { result[i] == hand(line, count, i) }
  claim every answer: Answer { places_in(result, answer) == line.count(it => it == answer) }

  var groups = List<List<Answer>>()
  for i in 0..count {
    invariant groups.size == i and every done in 0..i { groups[done] == hand(line, count, done) }
    invariant every answer: Answer {
      places_in(groups, answer)
        == line[..i].count(it => it == answer)
          + line[count..count + i].count(it => it == answer)
          + line[2 * count..min(2 * count + i, line.size)].count(it => it == answer)
    }

    groups.push(hand(line, count, i))
  }

  groups
}

fn hand(line: [Answer], count: Size, i: Size) -> List<Answer> {
  require i + count < line.size

  var group: List<Answer> = [line[i], line[i + count]]
  if line.get(i + 2 * count) is some(third) { group.push(third) }
  group
}

// ## For the proofs

spec fn is_lined_up(line: [Answer], favorite: Choice, dissenters: Int) -> Bool {
  0 <= dissenters <= line.size
    and every i in 0..line.size { (line[i].choice != favorite) == (i < dissenters) }
    and every i in 0..dissenters {
      every j in i..dissenters { line[i].choice <= line[j].choice }
    }
}

// Where the last member of group `i` stood in the line.
spec fn last_dealt(students: Int, count: Int, i: Int) -> Int {
  if i + 2 * count < students { i + 2 * count } else { i + count }
}

// If a dissenter chose as their group's last member did, so did everyone between them. Their option
// would then be more popular than the favorite.
proof fn partners_differ(line: [Answer], favorite: Choice, dissenters: Int, count: Int, i: Int) {
  require is_lined_up(line, favorite, dissenters) and 0 <= i < count <= dissenters
  require 2 * count <= line.size <= 3 * count
  require times_chosen(line, line[i].choice) <= line.size - dissenters

  spec last = last_dealt(line.size, count, i)
  claim line[i].choice != line[last].choice

  choice = line[i].choice
  if line[last].choice == choice {
    prove line[i..last + 1].count(it => it.choice == choice) == last + 1 - i
  }
}

// The threes come first, and so do the mixed groups.
proof fn first_groups_are_mixed(groups: [List<Answer>], threes: Int, mixed: Int) {
  require 0 <= threes and 0 <= mixed
  require every i in 0..groups.size {
    groups[i].size == if i < threes { 3 } else { 2 }
  }

  require every i in 0..groups.size { is_mixed(groups[i]) == (i < mixed) }
  claim challenged(groups) == 2 * min(mixed, groups.size) + min(threes, min(mixed, groups.size))

  if groups.size > 0 {
    first_groups_are_mixed(groups[..groups.size - 1], threes, mixed)
  }
}

proof fn places_make_a_permutation(groups: [List<Answer>], answers: [Answer]) {
  require every answer: Answer {
    places_in(groups, answer) == answers.count(it => it == answer)
  }

  spec everyone = groups.flat_map(group => group)
  claim is_permutation(everyone, answers)

  prove every answer in everyone + answers { everyone.count_of(answer) == answers.count_of(answer) }
}
