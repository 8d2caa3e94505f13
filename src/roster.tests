import test_tabs { css }
import server/scenarios { becomes_true }
import ./account { joined }
import ./classes
import ./lesson { Lesson }
import ./main { play }

with scenarios

test "a student joins with the code, however they type it, and the teacher sees them"
    with test_tabs {
  play(() => {
    lesson = Lesson()
    (desk, phone) = (lesson.teacher_tab("/students"), joined("Ann").open_tab("/"))
    phone.type("Class code", "AAAA-AAAA")
    phone.click("Join a class")
    expect phone.is_visible("No class has that code. Check it with your teacher.")
    phone.type("Class code", lesson.code.lower_ascii().replace("-", " "))
    phone.click("Join a class")
    expect phone.is_visible("Physics") and phone.is_visible("with Tess")
    expect becomes_true(2s, () => desk.is_visible("Ann"))
    expect desk.texts(css("hgroup p")) == ["1 student · Code {lesson.code}"]
  })
}

test "a teacher can't join their own class, and a student who joins twice is counted once" {
  play(() => {
    lesson = Lesson()
    expect lesson.teacher.send(Server.roster.join(lesson.code)) fails e
      and e.message.contains("You teach")
    _ = lesson.enroll("Ann").send(Server.roster.join(lesson.code))
    expect lesson.teacher.send(Server.classes.taught(lesson.class_id)).student_count == 1
  })
}

test "a removed student stays out until the teacher lets them back in" with test_tabs {
  play(() => {
    lesson = Lesson()
    ann = lesson.enroll("Ann")
    desk = lesson.teacher_tab("/students")
    desk.click("Remove Ann")
    desk.click(css("dialog button", text: "Remove"))
    expect desk.texts(css("hgroup p")) == ["0 students · Code {lesson.code}"]
    expect ann.send(Server.classes.mine()).attended.is_empty()
    expect ann.send(Server.classes.attended(lesson.class_id)) fails e and e.kind is :not_found
    expect ann.send(Server.roster.join(lesson.code)) fails e and e.message.contains("took you out")
    letting_in = Server.roster.set_removed(lesson.class_id, lesson.id_of("Ann"), false)
    expect ann.send(letting_in) fails e and e.kind is :not_found

    desk.click("Let Ann back in")
    expect ann.send(Server.classes.mine()).attended.size == 1
  })
}

test "only the class's present code lets a newcomer in" {
  play(() => {
    lesson = Lesson()
    _ = lesson.enroll("Ann")
    lesson.teacher.send(Server.classes.change_code(lesson.class_id))
    (bo, code) = (joined("Bo"), lesson.teacher.send(Server.classes.taught(lesson.class_id)).code)
    guesses: List<Text> = [lesson.code, lesson.class_id, code[..7], code[..8], "{code}2", "-", ""]
    for guess in guesses {
      expect bo.send(Server.roster.join(guess)) fails e
        and e.message == "No class has that code. Check it with your teacher."
      expect lesson.names() == ["Ann"]
    }

    expect bo.send(Server.roster.join(code)) == lesson.class_id and lesson.names() == ["Ann", "Bo"]
  })
}
