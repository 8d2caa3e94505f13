// The button that takes an open question to its next step, or one for each way of grouping.
import widgets/dialog
import ../../share/terms { Stage, Way }
import ../../src/rounds

// `awaited` is how many students haven't answered in this round.
pub view RoundButton(id: Text, stage: Stage, answered: Int, awaited: Int, has_tables: Bool) {
  fn close_first(way: Way) {
    if await may_close("first", awaited, "They won't be put in a group.") {
      await Server.rounds.close_first(id, way)
    }
  }

  if stage is :first_round and has_tables {
    <div class="row">
      <button class="primary" disabled={answered == 0} on.click={await close_first(:at_tables)}>
        "Close and group at tables"
      </button>
      <button disabled={answered == 0} on.click={await close_first(:whole_room)}>
        "Close and group the whole room"
      </button>
    </div>
  } else if stage is :first_round {
    <button class="primary" disabled={answered == 0} on.click={await close_first(:whole_room)}>
      "Close round and make groups"
    </button>
  }
  if stage is :second_round {
    <button
      class="primary"
      on.click={
        if await may_close("second", awaited, "They won't count among the changes of mind.") {
          await Server.rounds.close_second(id)
        }
      }
    >
      "Close round and show results"
    </button>
  }
}

// A round can't be opened again, so this asks first if anyone would be left out.
fn may_close(round: Str, awaited: Int, consequence: Str) -> Bool {
  if awaited == 0 { return true }
  detail = "{awaited.with_noun("student hasn't", "students haven't")} answered. {consequence}"
  await dialog.confirm("Close the {round} round?", detail, accept: "Close it", decline: "Wait")
}
