// A second press, made while the first is still on its way.
import test_tabs { BrowserTab, css }
import server/scenarios { wait }
import ./drafts
import ./lesson { Lesson, falling }
import ./main { play }
import ./question { Prompt }
import ./wording { Wording }

with scenarios, test_tabs

fn titled(prompt: Str) -> Wording { Wording { ..falling(), prompt: Prompt(prompt) } }

fn with_two_drafts() -> Lesson {
  lesson = Lesson()
  _ = (lesson.write(titled("One")), lesson.write(titled("Two")))
  lesson
}

fn waiting(lesson: Lesson) -> List<Text> {
  lesson.teacher.send(Server.drafts.list(lesson.class_id)).map(it => copy it.prompt)
}

fn delete(desk: BrowserTab, name: Str) {
  desk.click("More for {name}")
  desk.click("Delete")
  desk.click("Delete it")
}

fn duplicate(desk: BrowserTab, name: Str) {
  desk.click("More for {name}")
  desk.click("Copy as a new draft")
}

test "two drafts that are deleted a second apart on a slow connection both go" {
  play(() => {
    lesson = with_two_drafts()
    desk = lesson.teacher_tab()
    for name in ["One", "Two"] {
      desk.set_network(:late_request(3s))
      delete(desk, name)
      wait(1s)
    }

    wait(10s)
    expect waiting(lesson) == [] and desk.count(css(".draft")) == 0
  })
}

test "two copies that are made a second apart on a slow connection are both added" {
  play(() => {
    lesson = with_two_drafts()
    (desk, second) = (lesson.teacher_tab(), each("Two", "One"))
    for name in ["One", second] {
      desk.set_network(:late_request(3s))
      duplicate(desk, name)
      wait(1s)
    }

    wait(10s)
    expect waiting(lesson) == ["One", "Two", "One", second]
    expect desk.texts(css(".draft .prompt")) == waiting(lesson)
  })
}
