// A student's screen for one class.
import ../../src/classes
import ./layout { Shell }

view StudentScreen(class_id: Text) at "/class/{class_id}" in Shell {
  live class = await Server.classes.attended(class_id)

  <title>{@class.name}</title>
  <main class="flow narrow">
    <hgroup><h1>{@class.name}</h1><p>"with {@class.teacher}"</p></hgroup>
  </main>
}
