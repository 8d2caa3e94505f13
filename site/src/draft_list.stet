// The questions that a teacher has yet to ask.
import icons { Icon }
import router
import extra/sortable { Sortable }
import widgets/menus { Menu, MenuItem }
import ../../src/classes { TaughtClass }
import ../../src/deleting { QuestionHeading }
import ../../src/drafts { Draft }
import ../../src/planning
import ../../src/rounds
import ./question_menu { QuestionMenu }

pub view DraftList(
  class_id: Text,
  waiting: List<Draft>,
  other_classes: List<TaughtClass>,
  may_ask: Bool,
) {
  // A row stays where it was dropped while the move is being saved.
  live shown = {
    var rows = copy waiting
    for call in Server.planning.move.pending { place(edit rows, call.args.id, call.args.before) }
    rows
  }

  <div class="stack">
    <header class="row">
      <h2>"Up next"</h2>
      <Menu class="ghost end">
        view label() { "Copy from" <Icon name={icons.chevron_down}/> }
        for other in other_classes {
          <MenuItem on.click={await Server.planning.copy_class(class_id, other.id)}>
            {other.name}
          </MenuItem>
        }
        <MenuItem on.click={await Server.planning.add_samples(class_id)}>
          "Samples: forces and motion"
        </MenuItem>
      </Menu>
      <a class="button primary" href="/teach/{class_id}/questions/new">
        <Icon name={icons.plus}/>"Write a question"
      </a>
    </header>
    if waiting.is_empty() {
      <p class="empty">
        "No questions are waiting. Write one, or copy the samples to try things out."
      </p>
    } else {
      <Sortable
        items={@shown}
        id={draft => draft.id}
        name={draft => draft.prompt}
        label="Up next"
        by_handle_only
        on.move={Server.planning.move(value.id, value.before)}
      >
        view row(draft) {
          <DraftRow class_id={class_id} draft={draft} may_ask={may_ask}/>
        }
      </Sortable>
    }
  </div>
}

fn place(edit rows: List<Draft>, id: Str, before: Text?) {
  moved = rows.remove(rows.find_where(row => row.id == id) else return)
  rows.insert(rows.find_where(row => row.id == before) else rows.size, moved)
}

view DraftRow(class_id: Text, draft: Draft, may_ask: Bool) {
  <div class="draft">
    <div>
      <p class="prompt">{draft.prompt}</p>
      <small class="muted">{draft.misunderstandings.join(" · ")}</small>
    </div>
    <button
      aria-label="Ask {draft.prompt}"
      disabled={not may_ask}
      title={if not may_ask { "Finish the open question first" }}
      on.click={ask(class_id, draft.id)}
    >
      <Icon name={icons.play}/>
      "Ask"
    </button>
    <a
      class="button ghost"
      href="/teach/{class_id}/questions/{draft.id}/edit"
      aria-label="Edit {draft.prompt}"
    >
      "Edit"
    </a>
    <QuestionMenu
      class_id={class_id}
      question={QuestionHeading { id: draft.id, prompt: draft.prompt, stage: :draft }}
    />
  </div>
}

// This isn't in the row, since that has gone by the time the question is open. A second press on
// the same draft is skipped, but one on another is sent, so that the teacher is told why it's
// refused.
action ask(class_id: Text, id: Text) {
  skip if running for id

  await Server.rounds.ask(id)
  router.push("/teach/{class_id}/asked/{id}")
}
