// The button that takes an open question to its next step.
import widgets/dialog
import ../../share/terms { Stage }
import ../../src/rounds

// `awaited` is how many students haven't answered in this round.
pub view RoundButton(id: Text, stage: Stage, answered: Int, awaited: Int) {
  if stage is :first_round {
    <button
      class="primary"
      disabled={answered == 0}
      on.click={
        if await may_close("first", awaited, "They won't be put in a group.") {
          await Server.rounds.close_first(id)
        }
      }
    >
      "Close round and make groups"
    </button>
  }
  if stage is :second_round {
    <button
      class="primary"
      on.click={
        if await may_close("second", awaited, "They won't count among the changes of mind.") {
          await Server.rounds.close_second(id)
        }
      }
    >
      "Close round and show results"
    </button>
  }
}

// A round can't be opened again, so this asks first if anyone would be left out.
fn may_close(round: Str, awaited: Int, consequence: Str) -> Bool {
  if awaited == 0 { return true }
  detail = "{awaited.with_noun("student hasn't", "students haven't")} answered. {consequence}"
  await dialog.confirm("Close the {round} round?", detail, accept: "Close it", decline: "Wait")
}
