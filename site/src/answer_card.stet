// One question, as a student answers it.
import icons { Icon }
import ../../share/terms { Choice, Round, letter }
import ../../src/answering { Asked }
import ./chat { Chat }
import ./hiding
import ./parts { Letter, RepeatLabel, Steps }
import ./student_result { StudentResult, own_story }

pub view AnswerCard(asked: Asked) {
  live outcome = hiding.unless_hidden(asked.outcome, asked.class_id, asked.id, asked.prompt)

  if asked.open_id is some(id) {
    <hiding.Remember class_id={asked.class_id} id={id} prompt={asked.prompt}/>
  }
  <article class="stack">
    <Steps stage={asked.stage}/>
    if asked.stage is :second_round { <GroupCard asked={asked}/> }
    <hgroup>
      <p>"Question {asked.number}" <RepeatLabel repeat_of={asked.repeat_of}/></p>
      <h2 class="prompt">{asked.prompt}</h2>
    </hgroup>
    // Each round has buttons of its own, so a press can't carry over from one to the next.
    match asked.stage {
      :first_round => <Options asked={asked} round={:first} chosen={asked.first}/>
      :second_round => <Options asked={asked} round={:second} chosen={asked.second}/>
      else => {}
    }
    if asked.stage is :second_round and asked.seat is some(group) {
      <Chat question_id={asked.id} group_number={group.group_number}/>
    }
    if @outcome is some(outcome) {
      <StudentResult asked={asked} outcome={outcome}/>
    } else if asked.stage is :closed {
      <p role="status">"{own_story(asked.first, asked.second)} {hiding.notice}"</p>
    }
  </article>
}

// A press isn't awaited, since its button would then ignore any other until the reply had come.
view Options(asked: Asked, round: Round, chosen: Choice?) {
  live sending = Server.answering.answer.pending_for(asked.id)

  <div class="options" role="group" aria-label="Your {round.name} answer">
    for i, text in asked.options key i {
      <button
        class="plain option option-{i}"
        aria-label="{letter(i)}: {text}"
        aria-pressed={chosen == i}
        on.click={Server.answering.answer(asked.id, round, i)}
      >
        <Letter option={i}/>
        <span>
          <span class="option-text">{text}</span>
          if round is :second and asked.first == i { <small>"Your first answer"</small> }
        </span>
        if chosen == i { <Icon name={icons.circle_dot}/> }
      </button>
    }
  </div>
  <p role="status" class="muted">
    if @sending is some(call) and call.round == round {
      "Sending {letter(call.choice)}…"
    } else {
      {guidance(round, chosen, asked.first)}
    }
  </p>
}

fn guidance(round: Round, chosen: Choice?, first: Choice?) -> Text {
  if chosen is some(choice) {
    return "Your {round.name} answer is {letter(choice)}. You can change it until the round closes."
  }

  if round is :first {
    return "Choose on your own. Your classmates won't see what you pick."
  }

  if first is none {
    "Choose an answer."
  } else {
    "Answer again, even if you haven't changed your mind."
  }
}

view GroupCard(asked: Asked) {
  <div class="group-card">
    if asked.seat is some(group) {
      <p class="group-number"><small>"Group"</small> " {group.group_number}"</p>
      <div>
        if group.table_name is some(table) {
          <p class="group-table" class.go={group.is_visitor}>
            if group.is_visitor { "Go to {table} for this question" } else { "At {table}" }
          </p>
        }
        <h3>"Talk it over with {group.partners.join(" and ")}"</h3>
        <p>
          "Say what you chose, and why. If you agree, work out what's wrong with the other options."
        </p>
      </div>
    } else if asked.first is none {
      <p>"You missed the first round, so you have no group. Listen in on one, and then answer."</p>
    } else {
      <p>
        "Nobody else answered, so you have no group. Try arguing against yourself, and then answer again."
      </p>
    }
  </div>
}
