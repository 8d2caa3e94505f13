// Small views that several screens use.
import ../../share/terms { Stage, letter }

// An option has the same letter and color wherever it's shown.
pub view Letter(option: Int) {
  <span class="letter option-{option}">{letter(option)}</span>
}

// Draws nothing for an ordinary question.
pub view RepeatLabel(repeat_of: Int?) {
  if repeat_of is some(number) {
    " " <span class="badge primary repeat">"Repeat of question {number}"</span>
  }
}

// As in "3 of 4 have answered again". `awaited` is how many haven't, in the round that's open.
pub view AnswerCount(answered: Int, awaited: Int, stage: Stage) {
  <strong>"{answered} of {answered + awaited}"</strong>
  " have answered"
  if stage is :second_round { " again" }
}

const steps: List<(Stage, Text)> = [
  (:first_round, "Answer"),
  (:second_round, "Argue and answer again"),
  (:closed, "Results"),
]

// How far a question has got.
pub view Steps(stage: Stage) {
  <ol class="steps" aria-label="Progress">
    for (step, label) in steps key step {
      <li class.reached={Int(step) <= Int(stage)} aria-current={if step == stage { "step" }}>
        {label}
      </li>
    }
  </ol>
}
