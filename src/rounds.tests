import calls
import tasks
import server/scenarios { kill, start }
import ../share/terms { Choice }
import ./account { joined }
import ./answering
import ./drafts
import ./grouping
import ./lesson { Lesson, a, answer_all, b, c, falling }
import ./main { play }
import ./rules

with scenarios

test "closing the first round groups those who answered with someone who disagrees" {
  play(() => {
    lesson = Lesson()
    students = lesson.enroll_all(["Ann", "Bo", "Cy", "Di", "Ed", "Flo"])
    id = lesson.ask(falling())
    answer_all(students, id, :first, [a, a, a, b, c, none])
    lesson.close_first(id)

    partners = students.map(student => lesson.seen_by(student).seat?.partners else [])
    expect partners[5].is_empty()
    expect (partners[3] + partners[4]).sorted() == ["Ann", "Bo", "Cy"]
    expect not partners[3].is_empty() and not partners[4].is_empty()
  })
}

test "someone who answered alone has no group, and can answer again" {
  play(() => {
    lesson = Lesson()
    (ann, id) = (lesson.enroll("Ann"), lesson.ask(falling()))
    expect lesson.close_first(id) fails e and e.message == "Nobody has answered yet."
    ann.send(Server.answering.answer(id, :first, 0))
    lesson.close_first(id)
    ann.send(Server.answering.answer(id, :second, 1))
    seen = lesson.seen_by(ann)
    expect seen.seat is none and seen.first == 0 and seen.second == 1
  })
}

test "an answer only counts in its own round, while that's open" {
  play(() => {
    lesson = Lesson()
    (ann, id) = (lesson.enroll("Ann"), lesson.write(falling()))
    expect ann.send(Server.answering.answer(id, :first, 0)) fails e and e.kind is :not_found
    lesson.teacher.send(Server.rounds.ask(id))
    expect ann.send(Server.answering.answer(id, :second, 0)) fails e
      and e.message == "The second round hasn't opened yet."
    expect ann.send(Server.answering.answer(id, :first, 3)) fails e
      and e.message == "That isn't one of the options."
    ann.send(Server.answering.answer(id, :first, 0))
    ann.send(Server.answering.answer(id, :first, 2))
    lesson.close_first(id)
    expect ann.send(Server.answering.answer(id, :first, 1)) fails e
      and e.message.starts_with("The first round closed")
    lesson.close_second(id)
    expect ann.send(Server.answering.answer(id, :second, 1)) fails e
      and e.message.starts_with("The second round closed")
    expect lesson.seen_by(ann).first == 2 and lesson.seen_by(ann).second is none
  })
}

test "only the class's students answer, and only its teacher moves a question on" {
  play(() => {
    lesson = Lesson()
    (ann, id) = (lesson.enroll("Ann"), lesson.ask(falling()))
    for outsider in [joined("Mal"), copy lesson.teacher] {
      expect outsider.send(Server.answering.answer(id, :first, 0)) fails e and e.kind is :not_found
    }

    ann.send(Server.answering.answer(id, :first, 0))
    expect ann.send(Server.rounds.close_first(id)) fails e and e.kind is :not_found
    lesson.close_first(id)
    expect ann.send(Server.rounds.close_second(id)) fails e and e.kind is :not_found
  })
}

test "a step can't be repeated or skipped, and an asked question can't be edited" {
  play(() => {
    lesson = Lesson()
    (ann, id) = (lesson.enroll("Ann"), lesson.ask(falling()))
    ann.send(Server.answering.answer(id, :first, 0))
    expect lesson.close_second(id) fails e and e.kind is :invalid
    expect lesson.ask(falling()) fails e and e.message.starts_with("Question 1 is still open.")
    expect lesson.teacher.send(
      Server.drafts.update(id, calls.Edit.of(falling(), falling()))
    ) fails e and e.message == "This question has been asked, so it can't be changed."
    lesson.close_first(id)
    expect lesson.close_first(id) fails e
      and e.message == "This question is already in its second round."
    lesson.close_second(id)
    _ = lesson.ask(falling())
    expect lesson.seen_by(ann).number == 2
  })
}

test "nobody is grouped with a student who was removed during the first round" {
  play(() => {
    lesson = Lesson()
    (students, id) = (lesson.enroll_all(["Ann", "Bo", "Mal"]), lesson.ask(falling()))
    answer_all(students, id, :first, [a, a, b])
    lesson.remove("Mal")
    lesson.close_first(id)
    expect lesson.seen_by(students[0]).seat?.partners == ["Bo"]
    expect lesson.seen_by(students[2]) fails e and e.kind is :not_found
  })
}

test "when answers race with the round's closing, just those that were accepted are grouped" {
  set_time_limit(2m)
  play(() => {
    lesson = Lesson()
    (students, id) =
      (lesson.enroll_all(["Ann", "Bo", "Cy", "Di", "Ed", "Flo"]), lesson.ask(falling()))
    answer_all(students[4..], id, :first, [a, b])
    simulate(only: [], () => {
      replies = tasks.map_index(5, i => {
        if i == 4 {
          return lesson.teacher.post_call(Server.rounds.close_first(id))
        }

        students[i].post_call(Server.answering.answer(id, :first, 2))
      })

      for i in 0..4 {
        seen = lesson.seen_by(students[i])
        is_accepted = replies[i].status() == 200
        expect (seen.seat is not none) == is_accepted and (seen.first == 2) == is_accepted
        expect seen.second is none
      }
    })
  })
}

test "the groups are made once, even if the server crashes, and outlast a restart" {
  set_time_limit(2m)
  play(() => {
    lesson = Lesson()
    (students, id) = (lesson.enroll_all(["Ann", "Bo", "Cy", "Di"]), lesson.ask(falling()))
    answer_all(students, id, :first, [a, a, b, b])
    same_call = lesson.teacher.with_header("idempotency-key", "closing")
    _ = simulate(() => same_call.post_call(Server.rounds.close_first(id)))
    same_call.send(Server.rounds.close_first(id))
    before = students.map(student => lesson.seen_by(student))
    expect before.all(seen => seen.stage is :second_round and seen.seat?.partners.size == 1)
    kill()
    start([])
    expect students.map(student => lesson.seen_by(student)) == before
  })
}

fn whole_room_groups(answers: [grouping.Answer], seed: Int) -> List<Group> {
  random_groups(answers.map(answer => Seated { table: none, answer }), [], seed)
}

test "a lone dissenter's partners and group number are left to chance" {
  answers = List.filled_by(8, i => grouping.Answer {
    student_id: "s{i}",
    choice: if i == 0 { 1 } else { 0 },
  })

  var numbers = Set<Int>(), companions = Set<Text>()
  for seed in 0..50 {
    for number, group in whole_room_groups(answers, seed) {
      if not group.members.has("s0") { continue }
      _ = numbers.add(number)
      for member in group.members { _ = companions.add(member) }
    }
  }

  expect numbers.size == 3 and companions.size == 8
}

test "at a table too, a lone dissenter's partners and group number are left to chance" {
  seated = List.filled_by(8, i => Seated {
    table: 0,
    answer: grouping.Answer { student_id: "s{i}", choice: if i == 0 { 1 } else { 0 } },
  })

  var numbers = Set<Int>(), companions = Set<Text>()
  for seed in 0..50 {
    groups = random_groups(copy seated, [Table { id: "t", name: "Window" }], seed)
    expect groups.map(group => group.members.size) == [3, 3, 2]
    for number, group in groups {
      if not group.members.has("s0") { continue }
      _ = numbers.add(number)
      for member in group.members { _ = companions.add(member) }
    }
  }

  // They're always in a three, where they give two others someone to disagree with.
  expect numbers.size == 2 and companions.size == 8
}

test "shuffling keeps everyone in a group, and the groups as mixed as they can be" (
  crowd: u8,
  others: List<Choice>,
  seed: u32,
) {
  choices = List<Choice>.filled(Int(crowd) + 2, 3) + others
  answers =
    List.filled_by(choices.size, i => grouping.Answer { student_id: "{i}", choice: choices[i] })
  groups = whole_room_groups(answers, seed)
  expect groups.flat_map(group => copy group.members).sorted()
    == answers.map(it => copy it.student_id).sorted()
  expect rules.is_each_pool_best(groups, id => choices[try id.to_int()])
}

test "the shuffled groups have the sizes that they would if everyone had agreed" (
  choices: List<Choice>,
  seed: u32,
) {
  answers =
    List.filled_by(choices.size, i => grouping.Answer { student_id: "{i}", choice: choices[i] })
  agreed = answers.map(it => grouping.Answer { ..it, choice: 0 })
  expect whole_room_groups(answers, seed).map(group => group.members.size)
    == whole_room_groups(agreed, seed).map(group => group.members.size)
}

// For a test that calls the exports itself, with no server to run the change for it.
pub fn close_first_now(user: User, edit db: State, edit tx: Tx, id: Text, way: Way, seed: Int) {
  Grouping { id, way, seed }.save(user, edit db, edit tx)
}
