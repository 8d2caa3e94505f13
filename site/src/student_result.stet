// What a student is shown once a question has closed.
import ../../share/terms { letter }
import ../../src/answering { Asked }
import ../../src/outcome { Outcome }
import ./moves { Flow }
import ./totals { Totals }

pub view StudentResult(asked: Asked, outcome: Outcome) {
  live final_answer = if asked.second is none { asked.first } else { asked.second }

  <div class="verdict" class.right={@final_answer == outcome.correct} role="status">
    <h3>"The answer is {letter(outcome.correct)}."</h3>
    <p>{own_story(asked.first, asked.second)}</p>
    if @final_answer is some(choice) and outcome.options[choice].misunderstanding is some(name) {
      <p>"{letter(choice)} comes from a common misunderstanding: " <strong>{name}</strong></p>
    }
    if not outcome.explanation.is_blank() { <p class="explanation">{outcome.explanation}</p> }
  </div>
  <Totals outcome={outcome}/>
  if outcome.tally.answered_twice() > 0 {
    <h3>"How the class moved"</h3>
    <Flow outcome={outcome}/>
  }
}

pub fn own_story(first: Int?, second: Int?) -> Text {
  match (first, second) {
    (some(from), some(to)) if from == to => "You chose {letter(from)} both times."
    (some(from), some(to)) => "You moved from {letter(from)} to {letter(to)}."
    (some(from), none) => "You chose {letter(from)}, and didn't answer again."
    (none, some(to)) => "You chose {letter(to)} in the second round."
    (none, none) => "You didn't answer."
  }
}
