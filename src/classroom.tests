// A lesson as it's really run, with everyone's page open. test/lecture.mjs has a larger class, but
// only stands in for its pages.
import test_tabs { BrowserTab, css }
import server/scenarios { becomes_true, wait }
import ./lesson { Lesson, falling }
import ./main { play }

with scenarios, test_tabs

// Each page is a browser of its own, and 30 of them take a minute.
const class_size = 12

fn all_show(tabs: [BrowserTab], target: Str) -> Bool {
  becomes_true(2s, () => tabs.all(tab => tab.is_visible(target)))
}

test "a class answers on its own pages, which follow the lesson with no reload" {
  set_time_limit(5m)
  play(() => {
    lesson = Lesson()
    names = List.filled_by(class_size, i => "Pupil{i.zero_pad(2)}")
    phones = names.map(name => lesson.student_tab(lesson.enroll(name)))
    wall = lesson.projector_tab()

    id = lesson.ask(falling())
    expect all_show(phones, "Which lands first?")
    wait(1s)

    // Four disagree with the rest, which is just enough for four mixed threes.
    for i, phone in phones {
      phone.click(if i < 4 { "B: Neither" } else { "A: The brick" })
    }

    expect all_show([wall], "12 of 12 have answered")

    lesson.close_first(id)
    expect all_show(phones, css(".group-number"))
    for i, phone in phones {
      partners = phone.texts(css(".group-card h3"))[0]
      expect names[..4].count(name => partners.contains(name)) == if i < 4 { 0 } else { 1 }
    }

    wait(1s)
    for i, phone in phones {
      phone.click(if i < 9 { "B: Neither" } else { "C: The marble" })
    }

    expect all_show([wall], "12 of 12 have answered again")
    expect phones.all(phone => phone.count(css(".bar")) == 0)

    lesson.close_second(id)
    expect all_show(phones, "The answer is B.")
    for tab in phones + [wall] {
      expect tab.texts(css(".bar b")) == ["8", "0", "4", "9", "0", "3"]
    }
  })
}
