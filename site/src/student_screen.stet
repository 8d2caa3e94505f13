// A student's screen for one class. It follows the teacher from round to round.
import icons { Icon }
import ../../share/terms { letter }
import ../../src/answering { ClosedQuestion }
import ../../src/classes
import ../../src/seating { OwnSeat }
import ./answer_card { AnswerCard }
import ./hiding
import ./layout { Shell }
import ./numbered { NumberedLink }
import ./parts { RepeatLabel }
import ./student_result { own_story }

view StudentScreen(class_id: Text) at "/class/{class_id}" in Shell {
  live class = await Server.classes.attended(class_id)
  live seat = await Server.seating.own(class_id)
  live latest = await Server.answering.latest(class_id)
  live closed = await Server.answering.earlier(class_id)
  live listed = @closed.filter(question => question.id != @latest?.id)

  <title>{@class.name}</title>
  <main class="flow narrow">
    <hgroup class="class-name">
      <h1>{@class.name}</h1>
      <p>"with {@class.teacher}"</p>
      <p class="own-name">"You go by " <strong>{@class.own_name}</strong></p>
    </hgroup>
    if not @seat.tables.is_empty() { <TablePicker class_id={class_id} seat={@seat}/> }
    if @latest is some(asked) {
      <AnswerCard asked={asked} key={asked.id}/>
    } else {
      <div class="empty">
        <Icon name={icons.hourglass}/>
        <p>"You're in. The first question will appear here when {@class.teacher} asks it."</p>
      </div>
    }
    if not @listed.is_empty() {
      <section>
        <h2>"Earlier questions"</h2>
        <ul class="list">
          for question in @listed { <ClosedRow class_id={class_id} question={question}/> }
        </ul>
      </section>
    }
  </main>
}

view TablePicker(class_id: Text, seat: OwnSeat) {
  live chosen = match Server.seating.sit.pending_for(class_id) {
    some(call) => call.table_id
    none => seat.table_id
  }

  <label class="own-table">
    "Your table"
    <select value={@chosen} on.change={Server.seating.sit(class_id, value)}>
      <option value="">"No table"</option>
      for table in seat.tables { <option value={table.id}>{table.name}</option> }
    </select>
  </label>
}

view ClosedRow(class_id: Text, question: ClosedQuestion) {
  live correct = hiding.unless_hidden(question.correct, class_id, question.id, question.prompt)

  <li class="earlier">
    <div>
      <NumberedLink
        class="question"
        href="/class/{class_id}/asked/{question.id}"
        number={question.number}
        prompt={question.prompt}
      />
      <RepeatLabel repeat_of={question.repeat_of}/>
      <small>
        if @correct is some(correct) {
          "{own_story(question.first, question.second)} The answer is {letter(correct)}."
        } else {
          {hiding.notice}
        }
      </small>
    </div>
  </li>
}

view AskedScreen(class_id: Text, id: Text) at "/class/{class_id}/asked/{id}" in Shell {
  live asked = await Server.answering.one(id)

  <title>"Question {@asked.number}"</title>
  <main class="flow narrow">
    <nav><a href="/class/{class_id}">"← Back to the class"</a></nav>
    <AnswerCard asked={@asked}/>
  </main>
}
