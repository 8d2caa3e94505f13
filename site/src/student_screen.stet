// A student's screen for one class. It follows the teacher from round to round.
import icons { Icon }
import ../../src/answering
import ../../src/classes
import ./answer_card { AnswerCard }
import ./layout { Shell }

view StudentScreen(class_id: Text) at "/class/{class_id}" in Shell {
  live class = await Server.classes.attended(class_id)
  live latest = await Server.answering.latest(class_id)

  <title>{@class.name}</title>
  <main class="flow narrow">
    <hgroup class="class-name"><h1>{@class.name}</h1><p>"with {@class.teacher}"</p></hgroup>
    if @latest is some(asked) {
      <AnswerCard asked={asked} key={asked.id}/>
    } else {
      <div class="empty">
        <Icon name={icons.hourglass}/>
        <p>"You're in. The first question will appear here when {@class.teacher} asks it."</p>
      </div>
    }
  </main>
}
