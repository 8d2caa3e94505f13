// Data folders that earlier builds of the server wrote, which have only test accounts.
import test_tabs { css }
import server/scenarios { TestClient, anonymous, checkpoint, kill, start }
import ./account { mailed_code, signed_in }
import ./classes
import ./discussion
import ./lesson { Lesson, a, answer_all, b, falling }
import ./main { play_on }
import ./misunderstandings
import ./progress { Progress }
import ./reset

// store_before_names/ is from before students had names in their classes, and has the types in
// saved/0001. Tess teaches two Sams and Ann. On her one question, they went from A to B, from C to
// A and from B to B, and the second Sam wrote a message.
const files_before_names = embed "store_before_names/"

// store_before_tables/ has the types in saved/0002. Tess teaches Ann, Bo, Cy, Di and Ed. Her first
// question has closed, and her second is in its second round.
const files_before_tables = embed "store_before_tables/"

// The scene is given Tess's class.
fn play_saved(saved: [(Str, [u8])], scene: fn(Lesson)) {
  paths = saved.map(file => "data/{file.0}")
  files = List.filled_by(paths.size, i => (paths[i][..], saved[i].1[..]))
  play_on(files, () => {
    teacher = signed_in_by_reset("tess")
    class = copy teacher.send(Server.classes.mine()).taught[0]
    scene(Lesson { teacher, class_id: class.id, code: class.code })
  })
}

// In a scene, no password matches a hash that was made outside it.
fn signed_in_by_reset(name: Str) -> TestClient {
  since = checkpoint()
  anonymous().send(Server.reset.send_link("{name}@example.com"))
  anonymous().send(Server.reset.set_password(mailed_code(name, since), "a-password"))
  signed_in(name)
}

test "a class that was saved without names opens with its answers, and the names stay"
    with scenarios {
  play_saved(files_before_names, lesson => {
    teacher = lesson.teacher
    expect lesson.names() == ["Sam", "Sam (2)", "Ann"]

    id = copy teacher.send(Server.progress.list(lesson.class_id))[0].id
    shown = teacher.send(Server.progress.one(id))
    tally = shown.question.outcome.tally
    expect tally.first == [1, 1, 1] and tally.second == [1, 2, 0]
    expect tally.moves == [[0, 1, 0], [0, 1, 0], [1, 0, 0]]
    expect shown.groups[0].members.map(it => copy it.name) == ["Sam", "Sam (2)", "Ann"]
    expect teacher.send(Server.discussion.messages(id, 1)).map(it => copy it.author) == ["Sam (2)"]

    kill()
    start([])
    expect teacher.send(Server.progress.one(id)) == shown
    _ = lesson.enroll_namesakes(["Sam"])
    expect lesson.names() == ["Sam", "Sam (2)", "Ann", "Sam (3)"]
  })
}

fn groups_in(shown: Progress) -> List<Text> {
  shown.groups.map(group => group.members.map(it => copy it.name).join(" "))
}

// The figures here are those that the earlier build gave.
test "a class that was saved before tables has none, and the same groups, totals and report"
    with scenarios, test_tabs {
  play_saved(files_before_tables, lesson => {
    teacher = lesson.teacher
    expect lesson.tables().is_empty() and lesson.seats() == ["Ann", "Bo", "Cy", "Di", "Ed"]
    asked = teacher.send(Server.progress.list(lesson.class_id))
    shown = asked.map(it => teacher.send(Server.progress.one(it.id)))
    expect asked.map(it => it.stage) is [:second_round, :closed]
    expect shown.map(groups_in) == [["Ann Di", "Bo Cy"], ["Ann Cy Di", "Bo Ed"]]

    (open, closed) = (asked[0].outcome.tally, asked[1].outcome.tally)
    expect open.first == [1, 2, 1] and open.second == [1, 1, 0]
    expect closed.first == [3, 1, 1] and closed.second == [2, 3, 0]
    expect closed.moves == [[1, 2, 0], [0, 1, 0], [1, 0, 0]]
    report = teacher.send(Server.misunderstandings.report(lesson.class_id))
    expect report.map(it => "{it.name}: {it.status.name}")
      == ["Heavy is faster: survived", "Small is faster: cleared"]
    expect report.flat_map(it => it.readings.map(at => (at.tested, at.before, at.after)))
      == [(5, 3, 2), (5, 1, 0)]

    kill()
    start([])
    expect asked.map(it => teacher.send(Server.progress.one(it.id))) == shown
    students = [signed_in_by_reset("ann"), signed_in_by_reset("di")]
    students[1].send(Server.discussion.send(asked[0].id, "Because."))
    expect students[0].send(Server.discussion.messages(asked[0].id, 1)).map(it => copy it.text)
      == ["Why?", "Because."]
    lesson.close_second(asked[0].id)

    id = lesson.ask(falling())
    answer_all(students, id, :first, [a, b])
    desk = lesson.teacher_tab("/asked/{id}")
    expect desk.texts(css(".turnout button")) == ["Close round and make groups"]
    desk.click("Close round and make groups")
    desk.click("Close it")
    expect lesson.seen_by(students[0]).seat?.partners == ["Di"]
  })
}

test "a question that closed before there were repeats can be asked again" with scenarios {
  play_saved(files_before_tables, lesson => {
    asked = lesson.teacher.send(Server.progress.list(lesson.class_id))
    lesson.close_second(asked[0].id)
    students = ["ann", "bo", "cy", "di", "ed"].map(name => signed_in_by_reset(name))
    id = lesson.ask_again(asked[1].id)
    lesson.run(id, students, [a, a, a, a, a], [b, b, b, b, b])
    repeat = lesson.teacher.send(Server.progress.one(id))
    expect repeat.question.number == 3 and repeat.question.prompt == asked[1].prompt
    expect repeat.question.outcome.options == asked[1].outcome.options
    expect repeat.comparison?.counted == 3 and repeat.comparison?.lapses.size == 3
  })
}
