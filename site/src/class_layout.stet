// What a teacher's screens for one class share.
import icons { Icon }
import router
import ../../src/classes
import ./layout { Shell }

pub view ClassLayout(class_id: Text, children: view()) at "/teach/{class_id}" in Shell {
  live class = await Server.classes.taught(class_id)
  live section = router.segments().get(2) else "questions"

  <title>{@class.name}</title>
  <main class="flow">
    <header>
      <hgroup>
        <h1>{@class.name}</h1>
        <p>
          "{@class.student_count.with_noun("student", "students")} · Code "
          <code>{@class.code}</code>
        </p>
      </hgroup>
      <a class="button" href="/projector/{class_id}">
        <Icon name={icons.presentation}/>"Projector view"
      </a>
    </header>
    <nav class="sections" aria-label="This class">
      <a href="/teach/{class_id}" aria-current={if @section is "questions" | "asked" { "page" }}>
        "Questions"
      </a>
      <a
        href="/teach/{class_id}/misunderstandings"
        aria-current={if @section == "misunderstandings" { "page" }}
      >
        "Misunderstandings"
      </a>
      <a href="/teach/{class_id}/students" aria-current={if @section == "students" { "page" }}>
        "Students"
      </a>
      <a href="/teach/{class_id}/tables" aria-current={if @section == "tables" { "page" }}>
        "Tables"
      </a>
      <a href="/teach/{class_id}/settings" aria-current={if @section == "settings" { "page" }}>
        "Settings"
      </a>
    </nav>
    children()
  </main>
}
