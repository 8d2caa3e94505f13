// The page's half of the rule in src/hiding.stet. A tab remembers the open questions that it has
// heard of, and hides the results that it has kept of closed questions with the same wording.
//
// Back and Forward draw a screen's last results, which may be from before a question opened, and a
// screen can't tell how old they are. So one that shows no open question proves nothing, and the
// tab only forgets a question when the server says that that one is over. Such a reply can't be
// out of date, since a question never opens again under the same id.
import ../../src/answering

// What a student reads in place of the results.
pub const notice = "The answer is hidden while it's asked again."

data OpenQuestion { key id: Text, class_id: Text, prompt: Text }

var heard_of: List<OpenQuestion> = []

// The question's `results` as this tab may show them to students. They're none if the server didn't
// send them, or if the tab has since heard of a question that hides them.
pub fn unless_hidden<T: Copy + Owned>(results: T?, class_id: Str, id: Str, prompt: Str) -> T? {
  is_hidden =
    @heard_of.any(open => open.id != id and open.class_id == class_id and open.prompt == prompt)
  if is_hidden { none } else { results }
}

// Draw this wherever a screen learns of an open question.
pub view Remember(class_id: Text, id: Text, prompt: Text) {
  live open = OpenQuestion { id, class_id, prompt }

  task remember {
    restart on @open

    if not @heard_of.has(@open) { @heard_of.push(@open) }
  }
}

// The layout draws this, so that it outlasts each screen.
pub view ForgetWhenOver() {
  for open in @heard_of { <Follow open={open}/> }
}

view Follow(open: OpenQuestion) {
  live is_over = Server.answering.is_over(open.class_id, open.id)

  task forget {
    run while @is_over == true

    @heard_of.retain(it => it.id != open.id)
  }
}
