// A teacher's list of a class's questions.
import icons { Icon }
import router
import ../../share/tally { percent }
import ../../src/drafts { Draft }
import ../../src/progress { Summary }
import ../../src/rounds
import ./class_layout { ClassLayout }

view QuestionsScreen(class_id: Text) at "/teach/{class_id}" in ClassLayout {
  live waiting = await Server.drafts.list(class_id)
  live asked = await Server.progress.list(class_id)
  live open = @asked.first_where(question => question.stage.is_open())
  live closed = @asked.filter(question => question.stage is :closed)

  if @open is some(question) {
    <a class="card open-question" href="/teach/{class_id}/asked/{question.id}">
      <span class="status primary">"Question {question.number} · {question.stage.label}"</span>
      <span class="prompt">{question.prompt}</span>
    </a>
  }
  <div class="stack">
    <header class="row">
      <h2>"Up next"</h2>
      <a class="button end" href="/teach/{class_id}/questions/new">
        <Icon name={icons.plus}/>"Write a question"
      </a>
    </header>
    if @waiting.is_empty() {
      <p class="empty">"There are no questions waiting to be asked."</p>
    }
    <ul class="list">
      for draft in @waiting {
        <li><DraftRow class_id={class_id} draft={draft} may_ask={@open is none}/></li>
      }
    </ul>
  </div>
  if not @closed.is_empty() {
    <section>
      <h2>"Asked"</h2>
      <ul class="list">
        for question in @closed { <ClosedRow class_id={class_id} question={question}/> }
      </ul>
    </section>
  }
}

view DraftRow(class_id: Text, draft: Draft, may_ask: Bool) {
  <div class="draft">
    <div>
      <p class="prompt">{draft.prompt}</p>
      <small class="muted">{draft.misunderstandings.join(" · ")}</small>
    </div>
    <a
      class="button ghost"
      href="/teach/{class_id}/questions/{draft.id}/edit"
      aria-label="Edit {draft.prompt}"
    >
      "Edit"
    </a>
    <button
      aria-label="Ask {draft.prompt}"
      disabled={not may_ask}
      title={if not may_ask { "Finish the open question first" }}
      on.click={ask(class_id, draft.id)}
    >
      <Icon name={icons.play}/>
      "Ask"
    </button>
  </div>
}

// This isn't in the row, since that has gone by the time the question is open.
action ask(class_id: Text, id: Text) {
  skip if running

  await Server.rounds.ask(id)
  router.push("/teach/{class_id}/asked/{id}")
}

view ClosedRow(class_id: Text, question: Summary) {
  live tally = question.outcome.tally
  live counted = @tally.answered_twice()

  <li class="closed">
    <a class="prompt" href="/teach/{class_id}/asked/{question.id}">
      "{question.number}. {question.prompt}"
    </a>
    if @counted == 0 {
      <small class="muted">"Nobody answered twice"</small>
    } else {
      before = percent(@tally.started_on(question.outcome.correct), @counted)
      after = percent(@tally.ended_on(question.outcome.correct), @counted)
      <small class="muted">"{before}% → " <b>"{after}%"</b> " correct"</small>
    }
  </li>
}
