// While a question is open, it hides the results of its class's closed questions that have exactly
// its wording. It doesn't matter whether it's a repeat, a copy or was typed again. Nor do the
// options matter, since reordering or mending them leaves the answer much as it was.
//
// `access.revealed_key` keeps those results from being sent. site/src/hiding.stet keeps a tab from
// showing the ones that it already has.
import ./question { Question }
import ./state { State }

// The id of the open question that hides this one's results. An open question is hidden by itself.
pub fn hidden_by(db: State, question: Question) -> Text? {
  (id, open) = try db.open_question(question.class_id)
  if open.prompt == question.prompt { id } else { none }
}

// The same rule for claims, which doesn't rest on the index of open questions.
pub spec fn is_hidden(db: State, question: Question) -> Bool {
  any id: Text {
    db.questions.row(id) is some(open)
      and open.class_id == question.class_id
      and open.stage.is_open()
      and open.prompt == question.prompt
  }
}
