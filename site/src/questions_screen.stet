// A teacher's list of a class's questions.
import ../../src/classes
import ../../src/drafts
import ../../src/progress { Summary }
import ./class_layout { ClassLayout }
import ./draft_list { DraftList }
import ./hiding
import ./numbered { NumberedLink }
import ./parts { RepeatLabel }

view QuestionsScreen(class_id: Text) at "/teach/{class_id}" in ClassLayout {
  live mine = await Server.classes.mine()
  live waiting = await Server.drafts.list(class_id)
  live asked = await Server.progress.list(class_id)
  live open = @asked.first_where(question => question.stage.is_open())
  live closed = @asked.filter(question => question.stage is :closed)

  if @open is some(question) {
    <hiding.Remember class_id={class_id} id={question.id} prompt={question.prompt}/>
    <a class="card open-question" href="/teach/{class_id}/asked/{question.id}">
      <span class="row">
        <span class="status primary">"Question {question.number} · {question.stage.label}"</span>
        <RepeatLabel repeat_of={question.repeat_of}/>
      </span>
      <span class="prompt">{question.prompt}</span>
    </a>
  }
  <DraftList
    class_id={class_id}
    waiting={@waiting}
    other_classes={@mine.taught.filter(class => class.id != class_id)}
    may_ask={@open is none}
  />
  if not @closed.is_empty() {
    <section>
      <h2>"Asked"</h2>
      <ul class="list">
        for question in @closed { <ClosedRow class_id={class_id} question={question}/> }
      </ul>
    </section>
  }
}

view ClosedRow(class_id: Text, question: Summary) {
  live tally = question.outcome.tally

  <li class="closed">
    <NumberedLink
      class="question"
      href="/teach/{class_id}/asked/{question.id}"
      number={question.number}
      prompt={question.prompt}
    />
    <RepeatLabel repeat_of={question.repeat_of}/>
    if @tally.answered_twice() == 0 {
      <small class="muted">"Nobody answered twice"</small>
    } else {
      (before, after) = @tally.percent_before_and_after(question.outcome.correct)
      <small class="muted">"{before}% → " <b>"{after}%"</b> " correct"</small>
    }
  </li>
}
