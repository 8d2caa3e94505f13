// A teacher's screen for one question that she has asked.
import icons { Icon }
import ../../src/progress { Member, Progress }
import ./class_layout { ClassLayout }
import ./moves { Moves }
import ./parts { Letter, Steps }
import ./round_button { RoundButton }
import ./totals { Totals }

view ProgressScreen(class_id: Text, id: Text) at "/teach/{class_id}/asked/{id}" in ClassLayout {
  live progress = await Server.progress.one(id)
  live question = @progress.question

  <div class="row heading">
    <hgroup>
      <p>"Question {@question.number}"</p>
      <h2 class="prompt">{@question.prompt}</h2>
    </hgroup>
  </div>
  if @question.stage.is_open() { <Steps stage={@question.stage}/> }
  if @question.stage.is_open() {
    <Turnout progress={@progress}/>
    <p class="muted private">
      <Icon name={icons.eye_off}/>
      "Only you can see what's below, so keep this screen off the projector."
    </p>
  }
  <Totals outcome={@question.outcome} has_second={@question.stage is not :first_round}/>
  if @question.stage is :closed { <Moves outcome={@question.outcome}/> }
  if @question.stage is not :first_round { <Groups progress={@progress}/> }
}

view Turnout(progress: Progress) {
  live question = progress.question
  live tally = @question.outcome.tally
  live answered = if @question.stage is :first_round {
    @tally.first.sum()
  } else {
    @tally.second.sum()
  }

  live expected = @answered + progress.awaited.size

  <div class="card turnout">
    <div class="stack">
      <p class="count">
        <strong>"{@answered} of {@expected}"</strong>
        " have answered"
        if @question.stage is :second_round { " again" }
      </p>
      <progress aria-label="Answers" value={@answered} max={max(@expected, 1)}></progress>
      if not progress.awaited.is_empty() {
        <small class="muted">"Waiting for {progress.awaited.join(", ")}"</small>
      }
    </div>
    <RoundButton
      id={@question.id}
      stage={@question.stage}
      answered={@answered}
      awaited={progress.awaited.size}
    />
  </div>
}

view Groups(progress: Progress) {
  <section>
    <h2>"Groups"</h2>
    <ul class="groups">
      for i, group in progress.groups key i {
        <li class="card">
          <h3>
            "Group {i + 1}"
            if group.all(it => it.first == group[0].first) {
              <span class="badge">"Agreed at first"</span>
            }
          </h3>
          for member in group { <MemberRow member={member}/> }
        </li>
      }
      if not progress.ungrouped.is_empty() {
        <li class="card">
          <h3>"No group"</h3>
          for member in progress.ungrouped { <MemberRow member={member}/> }
        </li>
      }
    </ul>
  </section>
}

view MemberRow(member: Member) {
  <p class="member">
    <span>{member.name}</span>
    <Answer choice={member.first}/>
    <span class="muted">" → "</span>
    <Answer choice={member.second}/>
  </p>
}

view Answer(choice: Int?) {
  if choice is some(option) {
    <Letter option={option}/>
  } else {
    <span class="letter unanswered" role="img" aria-label="No answer">"–"</span>
  }
}
