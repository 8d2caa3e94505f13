// The open questions that this tab has heard of, and the results that they hide.
//
// Back and Forward draw a screen's last results, which may be from before a question opened, and a
// screen can't tell how old they are. So one that shows no open question proves nothing, and the
// tab only forgets a question when the server says that that one is over. Such a reply can't be
// out of date, since a question never opens again under the same id.
import ../../src/answering

pub data OpenQuestion { key id: Text, class_id: Text, prompt: Text }

var heard_of: List<OpenQuestion> = []

// Whether to hide the results of the closed question `id`, though a query has given them.
pub fn hide(class_id: Str, id: Str, prompt: Str) -> Bool {
  @heard_of.any(open => open.id != id and open.class_id == class_id and open.prompt == prompt)
}

// Draw this wherever an open question is shown.
pub view Remember(open: OpenQuestion) {
  task remember {
    restart on open

    if not @heard_of.has(open) { @heard_of.push(open) }
  }
}

// The layout draws this, so that it outlasts each screen.
pub view ForgetWhenOver() {
  for open in @heard_of { <Follow open={open}/> }
}

view Follow(open: OpenQuestion) {
  live is_over = Server.answering.is_over(open.class_id, open.id)

  task forget {
    run while @is_over == true

    @heard_of.retain(it => it.id != open.id)
  }
}
