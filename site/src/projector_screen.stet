// The screen for the front of the room. A whole lesson can be run from it.
import icons { Icon }
import ../../src/classes
import ../../src/outcome { Outcome }
import ../../src/projector { Group, OnScreen }
import ../../src/rounds
import ./by_table
import ./hiding
import ./layout { Layout }
import ./moves { Flow }
import ./numbered { NumberedHeading }
import ./parts { AnswerCount, Letter, RepeatLabel, Steps }
import ./round_button { RoundButton }
import ./totals { Totals }

view ProjectorScreen(class_id: Text) at "/projector/{class_id}" in Layout {
  live class = await Server.classes.taught(class_id)
  live slide = await Server.projector.slide(class_id)

  task live { await Server.follow_changes() }

  <title>{@class.name}</title>
  <div class="projector">
    <header>
      <a class="button ghost icon" href="/teach/{class_id}" aria-label="Leave the projector view">
        <Icon name={icons.x}/>
      </a>
      <strong>{@class.name}</strong>
      if @slide.question is some(question) {
        <RepeatLabel repeat_of={question.repeat_of}/>
        <div class="progress"><Steps stage={question.stage}/></div>
        <span class="muted">"Join with " <b>{@class.code}</b></span>
      }
    </header>
    <main>
      if @slide.question is some(question) {
        <Question class_id={class_id} question={question}/>
      } else {
        <div class="lobby">
          <p>"Sign in, and join with the code"</p>
          <p class="join-code">{@class.code}</p>
          <p class="muted">
            "{@class.student_count.with_noun("student has", "students have")} joined"
          </p>
        </div>
      }
    </main>
    <footer>
      if @slide.question is some(question) and question.stage.is_open() {
        <p role="status">
          <AnswerCount
            answered={question.answered}
            awaited={question.awaited}
            stage={question.stage}
          />
        </p>
        <RoundButton
          id={question.id}
          stage={question.stage}
          answered={question.answered}
          awaited={question.awaited}
          has_tables={@slide.has_tables}
        />
      } else if @slide.next_draft_id is some(id) {
        <button class="primary" on.click={await Server.rounds.ask(id)}>
          "Ask the next question"
        </button>
      } else {
        <p class="muted">"No more questions are waiting."</p>
      }
    </footer>
  </div>
}

view Question(class_id: Text, question: OnScreen) {
  live outcome = hiding.unless_hidden(question.outcome, class_id, question.id, question.prompt)

  // Tables' names need room, so the question then takes less.
  live is_at_tables =
    question.outcome is none and question.groups.any(it => it.table_name is not none)

  if question.stage.is_open() {
    <hiding.Remember class_id={class_id} id={question.id} prompt={question.prompt}/>
  }
  <NumberedHeading
    class="question"
    class.compact={@is_at_tables}
    number={question.number}
    prompt={question.prompt}
  />
  if @outcome is some(outcome) {
    <Results outcome={outcome}/>
  } else {
    <div class="halves" class.at-tables={@is_at_tables}>
      <ul class="options">
        for i, text in question.options key i {
          <li><Letter option={i}/><span class="option-text">{text}</span></li>
        }
      </ul>
      if not question.groups.is_empty() { <Groups groups={question.groups}/> }
    </div>
  }
}

view Groups(groups: List<Group>) {
  live numbered = List.filled_by(groups.size, i => (i + 1, groups[i]))

  <div class="pools">
    for i, section in by_table.sections(@numbered, it => it.1.table_name) key i {
      if section.heading is some(heading) { <h2>{heading}</h2> }
      <ul class="groups" aria-label={section.heading else "Groups"}>
        for (number, group) in section.groups key number {
          <li><b>"{number}"</b> " " <span>{group.names.join(", ")}</span></li>
        }
      </ul>
    }
  </div>
}

view Results(outcome: Outcome) {
  <div class="halves results">
    <Totals outcome={outcome}/>
    <div class="stack">
      if outcome.tally.answered_twice() > 0 { <Flow outcome={outcome}/> }
      if not outcome.explanation.is_blank() { <p class="explanation">{outcome.explanation}</p> }
    </div>
  </div>
}
