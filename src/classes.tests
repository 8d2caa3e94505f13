import test_tabs { css, open_tab }
import server/scenarios
import ./account { join_by_form, joined }
import ./lesson { Lesson, a, b, falling }
import ./main { play }
import ./roster

with scenarios

test "someone signs up and starts a class, which only they see" with test_tabs {
  play(() => {
    tab = open_tab("/")
    join_by_form(tab, "Tess")
    tab.type("Class name", " ")
    tab.click("Start a class")
    expect tab.is_visible("Enter a name of up to 80 characters.")
    tab.type("Class name", "Physics")
    tab.click("Start a class")
    tab.click("Answer, Argue, Answer Again")
    expect tab.texts(css(".class-card h2")) == ["Physics"]
    expect joined("Ann").send(Server.classes.mine()).taught.is_empty()
  })
}

test "signing out clears every tab" with test_tabs {
  play(() => {
    tab = open_tab("/")
    join_by_form(tab, "Tess")
    open_tab("/").click("Sign out")
    expect tab.is_visible("Sign in") and not tab.is_visible("Your classes")
  })
}

test "a teacher renames a class and changes its code, and its students stay" with test_tabs {
  play(() => {
    lesson = Lesson()
    ann = lesson.enroll("Ann")
    desk = lesson.teacher_tab("/settings")
    desk.type("Class name", "Mechanics")
    desk.click("Rename")
    desk.click("Change the code")
    desk.click("Change it")
    desk.click("Copy")
    expect ann.send(Server.classes.attended(lesson.class_id)).name == "Mechanics"

    bo = joined("Bo")
    expect bo.send(Server.roster.join(lesson.code)) fails e and e.kind is :invalid
    expect bo.send(Server.roster.join(desk.copied() else "")) == lesson.class_id
  })
}

test "the first screen says when a class has a question open" with test_tabs {
  play(() => {
    lesson = Lesson()
    ann = lesson.enroll("Ann")
    _ = lesson.play(falling(), [copy ann], [a], [b])
    expect not ann.open_tab("/").is_visible("A question is open")
    _ = lesson.ask(falling())
    expect ann.open_tab("/").is_visible("A question is open")
  })
}
