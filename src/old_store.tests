// old_store/ is a data folder that the built server wrote before students had names in their
// classes, with the types in saved/0001. Tess teaches two Sams and Ann. On her one question, they
// went from A to B, from C to A and from B to B, and the second Sam wrote a message.
import server/scenarios { TestClient, anonymous, checkpoint, kill, start }
import ./account { mailed_code, signed_in }
import ./classes
import ./discussion
import ./lesson { Lesson }
import ./main { play_on }
import ./progress
import ./reset

const old_files = embed "old_store/"

// In a scene, no password matches a hash that was made outside it.
fn signed_in_by_reset(name: Str) -> TestClient {
  since = checkpoint()
  anonymous().send(Server.reset.send_link("{name}@example.com"))
  anonymous().send(Server.reset.set_password(mailed_code(name, since), "a-password"))
  signed_in(name)
}

test "a class that was saved without names opens with its answers, and the names stay"
    with scenarios {
  paths = old_files.map(file => "data/{file.0}")
  files = List.filled_by(paths.size, i => (paths[i][..], old_files[i].1[..]))
  play_on(files, () => {
    teacher = signed_in_by_reset("tess")
    class = copy teacher.send(Server.classes.mine()).taught[0]
    lesson = Lesson { teacher, class_id: class.id, code: class.code }
    expect lesson.names() == ["Sam", "Sam (2)", "Ann"]

    id = copy teacher.send(Server.progress.list(class.id))[0].id
    shown = teacher.send(Server.progress.one(id))
    tally = shown.question.outcome.tally
    expect tally.first == [1, 1, 1] and tally.second == [1, 2, 0]
    expect tally.moves == [[0, 1, 0], [0, 1, 0], [1, 0, 0]]
    expect shown.groups[0].members.map(it => copy it.name) == ["Sam", "Sam (2)", "Ann"]
    expect teacher.send(Server.discussion.messages(id, 1)).map(it => copy it.author) == ["Sam (2)"]

    kill()
    start([])
    expect teacher.send(Server.progress.one(id)) == shown
    _ = lesson.enroll_namesakes(["Sam"])
    expect lesson.names() == ["Sam", "Sam (2)", "Ann", "Sam (3)"]
  })
}
