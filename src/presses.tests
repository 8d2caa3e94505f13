// A second press, made while the first is still on its way.
import calls { Edit }
import test_tabs { BrowserTab, css, role }
import server/scenarios { wait }
import ./classes { ClassName }
import ./drafts
import ./lesson { Lesson, falling, titled }
import ./main { play }
import ./progress
import ./roster

with scenarios, test_tabs

fn with_two_drafts() -> Lesson {
  lesson = Lesson()
  _ = (lesson.write(titled("One")), lesson.write(titled("Two")))
  lesson
}

fn waiting(lesson: Lesson) -> List<Text> {
  lesson.teacher.send(Server.drafts.list(lesson.class_id)).map(it => copy it.prompt)
}

// What a teacher can press on one of a list's things, and the screen that it's on.
table Press    | screen: Str {
  delete       | ""
  duplicate    | ""
  ask          | ""
  copy_class   | ""
  delete_table | "/tables"
  seat         | "/tables"
  remove       | "/students"
  let_back_in  | "/students"
}

// Adds the thing to press on, which is called `name`.
fn Press.prepare(self, lesson: Lesson, name: Str) {
  match self {
    :delete | :duplicate | :ask => { _ = lesson.write(titled(name)) }
    :copy_class => {
      class_id = lesson.teacher.send(Server.classes.start(ClassName(name)))
      _ = Lesson { ..lesson, class_id }.write(titled(name))
    }
    :delete_table => lesson.add_tables([name])
    :seat => {
      _ = lesson.enroll(name)
      lesson.add_tables(["{name}'s"])
    }
    :remove | :let_back_in => {
      _ = lesson.enroll(name)
      if self is :let_back_in { lesson.remove(name) }
    }
  }
}

fn Press.make(self, desk: BrowserTab, name: Str) {
  labels: List<Text> = match self {
    :delete | :delete_table => ["More for {name}", "Delete", "Delete it"]
    :duplicate => ["More for {name}", "Copy as a new draft"]
    :ask => ["Ask {name}"]
    :copy_class => ["Copy from", name]
    :seat => ["Move {name}", role(:menuitemradio, "{name}'s")]
    :remove => ["Remove {name}", css("dialog button", text: "Remove")]
    :let_back_in => ["Let {name} back in"]
  }

  for label in labels { desk.click(label) }
}

fn Press.was_done_once(self, lesson: Lesson, name: Str) -> Bool {
  copies = waiting(lesson).count(it => it == name)
  asked = lesson.teacher.send(Server.progress.list(lesson.class_id)).count(it => it.prompt == name)
  students = lesson.teacher.send(Server.roster.list(lesson.class_id))
  match self {
    :delete => copies + asked == 0
    :duplicate => copies == 2
    :ask => asked == 1
    :copy_class => copies == 1
    :delete_table => not lesson.tables().any(it => it.name == name)
    :seat => lesson.seats().has("{name}: {name}'s")
    :remove => students.any(it => it.name == name and it.is_removed)
    :let_back_in => students.any(it => it.name == name and not it.is_removed)
  }
}

test "two drafts that are deleted a second apart on a slow connection both go" {
  play(() => {
    lesson = with_two_drafts()
    desk = lesson.teacher_tab()
    for name in ["One", "Two"] {
      desk.set_network(:late_request(3s))
      Press.delete.make(desk, name)
      wait(1s)
    }

    wait(10s)
    expect waiting(lesson) == [] and desk.count(css(".draft")) == 0
  })
}

test "two copies that are made a second apart on a slow connection are both added" {
  play(() => {
    lesson = with_two_drafts()
    (desk, second) = (lesson.teacher_tab(), each("Two", "One"))
    for name in ["One", second] {
      desk.set_network(:late_request(3s))
      Press.duplicate.make(desk, name)
      wait(1s)
    }

    wait(10s)
    expect waiting(lesson) == ["One", "Two", "One", second]
    expect desk.texts(css(".draft .prompt")) == waiting(lesson)
  })
}

test "any two presses on different things are each carried out, or the teacher is told why not" {
  set_time_limit(5m)
  (first, second) = (each(Press.all), each(Press.all))
  if first.screen != second.screen { return }
  play(() => {
    lesson = Lesson()
    first.prepare(lesson, "One")
    second.prepare(lesson, "Two")
    desk = lesson.teacher_tab(first.screen)
    desk.set_network(each(:late_request(3s), :offline))
    first.make(desk, "One")
    wait(1s)
    second.make(desk, "Two")
    wait(3s)
    desk.set_network(:ok)
    wait(1m)
    expect first.was_done_once(lesson, "One")
    if first is :ask and second is :ask {
      expect desk.has_text(css("body"), "Question 1 is still open. Finish that one first.")
    } else {
      expect second.was_done_once(lesson, "Two")
    }
  })
}

test "when one of two deletions is refused, the other's success doesn't hide that" {
  play(() => {
    lesson = with_two_drafts()
    (desk, changed) = (lesson.teacher_tab(), each(0, 1))
    draft = copy lesson.teacher.send(Server.drafts.list(lesson.class_id))[changed]
    desk.set_network(:offline)
    Press.delete.make(desk, "One")
    wait(1s)
    Press.delete.make(desk, "Two")
    rewording = Edit.of(titled(draft.prompt), titled("Reworded"))
    _ = lesson.teacher.send(Server.drafts.update(draft.id, rewording))
    desk.set_network(:ok)
    wait(1m)
    expect waiting(lesson) == ["Reworded"]
    expect desk.has_text(role(:alert), "because this has changed since you")
  })
}

test "two presses that an outage outlasts aren't carried out later, and the teacher is told" {
  play(() => {
    lesson = with_two_drafts()
    (desk, first, second) = (
      lesson.teacher_tab(),
      each(Press.delete, Press.duplicate),
      each(Press.delete, Press.duplicate),
    )
    desk.set_network(:offline)
    first.make(desk, "One")
    wait(1s)
    second.make(desk, "Two")
    wait(2m)
    desk.set_network(:ok)
    wait(1m)
    expect waiting(lesson) == ["One", "Two"]
    expect desk.has_text(role(:alert), "The server can't be reached. Please try again.")
  })
}
