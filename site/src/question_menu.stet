// The less common things that a teacher does to a question.
import calls
import icons { Icon }
import router
import widgets/dialog
import widgets/menus { Menu, MenuItem }
import widgets/toasts
import ../../src/deleting { QuestionHeading }
import ../../src/planning

pub view QuestionMenu(class_id: Text, question: QuestionHeading) {
  live decision = calls.deciding_on(question)

  <Menu class="ghost icon" aria-label="More for {question.prompt}">
    view label() { <Icon name={icons.ellipsis}/> }
    <MenuItem on.click={duplicate(question.id)}>"Copy as a new draft"</MenuItem>
    if question.stage.is_open() {
      <MenuItem
        on.click={
          detail = "It becomes a draft again, and the answers so far are thrown away."
          if await dialog.confirm(
            "Take this question back?",
            detail,
            accept: "Take it back",
            is_destructive: true,
          ) {
            take_back(class_id, question.id)
          }
        }
      >
        "Take back"
      </MenuItem>
    } else {
      <MenuItem
        on.click={
          detail = if question.stage is :draft {
            question.prompt
          } else {
            "Its answers and messages go too, and it will no longer count in any report."
          }
          if await dialog.confirm(
            "Delete this question?",
            detail,
            accept: "Delete it",
            is_destructive: true,
          ) {
            delete(class_id, @decision.seen)
          }
        }
      >
        "Delete"
      </MenuItem>
    }
  </Menu>
}

// These aren't in the view, since that may have gone by the time they've finished. So every
// question's menu shares them, and a plain `skip if running` would drop a press on another
// question.

// Each press makes a copy, even of the same question, and none depends on another.
action duplicate(id: Text) {
  overlap if running

  await Server.planning.duplicate(id)
  toasts.show("A copy has been added to Up next.", kind: :success)
}

// A second press on the same question is skipped. It could only be refused, since the first gives
// the question a new id.
action take_back(class_id: Text, id: Text) {
  skip if running for id

  await Server.deleting.take_back(id)
  router.replace("/teach/{class_id}")
}

// Each press has been confirmed, and none depends on another, so each is sent.
action delete(class_id: Text, seen: calls.Seen<QuestionHeading>) {
  overlap if running

  await Server.deleting.delete_question(seen)
  router.replace("/teach/{class_id}")
}
