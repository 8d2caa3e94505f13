// A teacher's list of a class's questions.
import icons { Icon }
import ../../src/drafts { Draft }
import ./class_layout { ClassLayout }

view QuestionsScreen(class_id: Text) at "/teach/{class_id}" in ClassLayout {
  live waiting = await Server.drafts.list(class_id)

  <div class="stack">
    <header class="row">
      <h2>"Up next"</h2>
      <a class="button end" href="/teach/{class_id}/questions/new">
        <Icon name={icons.plus}/>"Write a question"
      </a>
    </header>
    if @waiting.is_empty() {
      <p class="empty">"There are no questions waiting to be asked."</p>
    }
    <ul class="list">
      for draft in @waiting { <li><DraftRow class_id={class_id} draft={draft}/></li> }
    </ul>
  </div>
}

view DraftRow(class_id: Text, draft: Draft) {
  <div class="draft">
    <div>
      <p class="prompt">{draft.prompt}</p>
      <small class="muted">{draft.misunderstandings.join(" · ")}</small>
    </div>
    <a
      class="button ghost"
      href="/teach/{class_id}/questions/{draft.id}/edit"
      aria-label="Edit {draft.prompt}"
    >
      "Edit"
    </a>
  </div>
}
