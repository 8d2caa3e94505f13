import server/access_test { Customer }
import server/scenarios { TestClient, anonymous }
import server/two_worlds
import ./account { joined, signed_in }
import ./classes
import ./deleting { ClassHeading, QuestionHeading }
import ./discussion
import ./lesson { Lesson, a, answer_all, b, falling, titled }
import ./main { play }
import ./misunderstandings
import ./people { invited }
import ./roster
import ./progress
import ./seating

// This fails if a user can see or change what's another's, or use what's only for staff. It finds
// each export by itself.
test "each route keeps users apart" with scenarios {
  set_time_limit(5m)
  access_test.run(play, set_up_users, [
    :shared("/_calls/account/join"),
    :shared("/_calls/reset/*"),
    :shared_input("/_calls/roster/join", "code"),  // A class's code works for whoever has it.
  ])
}

// The test above lets a `:shared` route send anything. This one plays a scene twice, changing only
// a secret, and fails if any route then sends an outsider something different. secrecy.tests does
// the same for a class's secrets.
test "only staff can tell what a member's email address is" with scenarios {
  set_time_limit(5m)
  two_worlds.run(play, worlds => {
    (admin, (bo, _)) = (signed_in("admin"), invited("bo"))
    _ = worlds.secretly_either(
      owner: admin,
      outsiders: [bo, anonymous()],
      () => admin.post_call(Server.people.invite("Ann", "ann@example.com", :member)),
      () => admin.post_call(Server.people.invite("Ann", "amy@example.com", :member)),
    )
  })
}

// List what a lower role may use after `except`, so that a route that's added later is refused too.
const only_for_admins = """
  /_calls/people/* except /_calls/people/list /_calls/people/invite /_calls/people/withdraw
  /_calls/people/set_disabled
  """

const only_for_teachers = """
  /_calls/* except /_calls/account/* /_calls/reset/* /_calls/session /_calls/sign_out
  /_calls/classes/mine /_calls/classes/start /_calls/classes/attended /_calls/roster/join
  /_calls/answering/* /_calls/discussion/* /_calls/seating/own /_calls/seating/sit
  """

// This is called for each of two users, on one server. If the test can't make an export work, it
// prints a line to add here, and a release waits for that.
fn set_up_users(name: Str) -> Customer {
  (signed_out, admin) = (joined("old-{name}"), signed_in("admin"))
  expect signed_out.post("/_calls/sign_out", "").status() == 204
  ((clerk, _), (leaver, leaver_id)) =
    (invited("clerk-{name}", :staff), invited("left-{name}", :staff))

  lesson = Lesson(name)
  (student, classmate) = (lesson.enroll("student-{name}"), lesson.enroll("classmate-{name}"))
  _ = leaver.send(Server.roster.join(lesson.code))
  fill_class(lesson, [copy student, copy classmate], name)
  Customer {
    people: [copy lesson.teacher, copy student, classmate],
    staff: [copy admin, copy clerk],  // They may see every user's account.
    staff_only: ["/_calls/people/*"],
    refused: [
      (signed_out, "/_calls/account/my_name"),
      (clerk, only_for_admins),
      (student, only_for_teachers),
    ],
    leavers: [(leaver, admin.new_call(Server.people.set_disabled(leaver_id, true)))],
  }
}

// Gives the class a draft, a closed question and one that's being argued about. The calls that
// the test couldn't work out for itself are made here too.
fn fill_class(lesson: Lesson, students: [TestClient], name: Str) {
  spare = QuestionHeading { id: lesson.write(falling()), prompt: falling().prompt, stage: :draft }
  lesson.teacher.send(Server.deleting.delete_question(calls.Seen.of(spare)))
  spare_class = ClassHeading { id: lesson.teacher.send(Server.classes.start("Art")), name: "Art" }
  lesson.teacher.send(Server.deleting.delete_class(calls.Seen.of(spare_class)))

  lesson.add_tables(["Spare", "Table of {name}"])
  lesson.delete_table("Spare")
  students[0].send(Server.seating.sit(lesson.class_id, lesson.table("Table of {name}").id))

  _ = lesson.write(titled("Will {name} land first?"))
  _ = lesson.play(titled("Did {name} land first?"), students, [a, b], [b, b])
  lesson.teacher.send(
    Server.misunderstandings.rename(lesson.class_id, "Small is faster", "Small is faster")
  )

  id = lesson.ask(titled("Does {name} land first?"))
  answer_all(students, id, :first, [a, b])
  lesson.close_first(id)
  students[0].send(Server.discussion.send(id, "Ask {name}"))
  _ = students[0].send(Server.discussion.messages(id, 1))
  answer_all(students, id, :second, [b, b])

  // The id isn't taken from the list of students. The test would find the leaver there first, and
  // take them out of the class before it had tried them.
  classmate = copy lesson.teacher.send(Server.progress.one(id)).groups[0].members[1]
  lesson.teacher.send(
    Server.seating.seat(lesson.class_id, classmate.id, lesson.table("Table of {name}").id)
  )
}
