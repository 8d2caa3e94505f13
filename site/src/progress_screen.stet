// A teacher's screen for one question that she has asked.
import icons { Icon }
import router
import ../../src/deleting { QuestionHeading }
import ../../src/progress { Forecast, Progress }
import ../../src/rounds
import ./class_layout { ClassLayout }
import ./group_cards { Groups }
import ./hiding
import ./moves { Moves }
import ./parts { AnswerCount, RepeatLabel, Steps }
import ./question_menu { QuestionMenu }
import ./round_button { RoundButton }
import ./stuck { Stuck }
import ./totals { Totals }

view ProgressScreen(class_id: Text, id: Text) at "/teach/{class_id}/asked/{id}" in ClassLayout {
  live progress = await Server.progress.one(id)
  live question = @progress.question

  <div class="row heading">
    <hgroup>
      <p>"Question {@question.number}" <RepeatLabel repeat_of={@question.repeat_of}/></p>
      <h2 class="prompt">{@question.prompt}</h2>
    </hgroup>
    <div class="row">
      if @question.stage is :closed {
        <button on.click={ask_again(class_id, id)}><Icon name={icons.repeat}/>"Ask again"</button>
      }
      <QuestionMenu
        class_id={class_id}
        question={QuestionHeading { id, prompt: @question.prompt, stage: @question.stage }}
      />
    </div>
  </div>
  if @question.stage.is_open() { <Steps stage={@question.stage}/> }
  if @question.stage.is_open() {
    <hiding.Remember class_id={class_id} id={id} prompt={@question.prompt}/>
    <Turnout progress={@progress}/>
    <p class="muted private">
      <Icon name={icons.eye_off}/>
      "Students mustn't see what's below yet. To show the room, use the projector view."
    </p>
  }
  if @progress.forecast is some(forecast) { <Cost forecast={forecast}/> }
  <Totals outcome={@question.outcome} has_second={@question.stage is not :first_round}/>
  if @progress.comparison is some(comparison) and @question.repeat_of is some(number) {
    <Stuck comparison={comparison} earlier_number={number} outcome={@question.outcome}/>
  }
  if @question.stage is :closed { <Moves outcome={@question.outcome}/> }
  if @question.stage is not :first_round { <Groups progress={@progress}/> }
}

// A second press on the same question is skipped, since the repeat that's opening would refuse it.
action ask_again(class_id: Text, id: Text) {
  skip if running for id

  repeat_id = await Server.rounds.ask_again(id)
  router.push("/teach/{class_id}/asked/{repeat_id}")
}

// What staying seated would cost.
view Cost(forecast: Forecast) {
  <div class="card stack forecast">
    <h3>"Who would have someone to disagree with"</h3>
    <div class="row">
      <p class="count">
        <strong>"{forecast.at_tables} of {forecast.answered}"</strong> " at tables"
      </p>
      <p class="count">
        <strong>"{forecast.whole_room} of {forecast.answered}"</strong>
        " across the whole room"
      </p>
    </div>
  </div>
}

view Turnout(progress: Progress) {
  live question = progress.question
  live tally = @question.outcome.tally
  live answered = if @question.stage is :first_round {
    @tally.first.sum()
  } else {
    @tally.second.sum()
  }

  live expected = @answered + progress.awaited.size

  <div class="card turnout">
    <div class="stack">
      <p class="count">
        <AnswerCount answered={@answered} awaited={progress.awaited.size} stage={@question.stage}/>
      </p>
      <progress aria-label="Answers" value={@answered} max={max(@expected, 1)}></progress>
      if not progress.awaited.is_empty() {
        <small class="muted">"Waiting for {progress.awaited.join(", ")}"</small>
      }
    </div>
    <RoundButton
      id={@question.id}
      stage={@question.stage}
      answered={@answered}
      awaited={progress.awaited.size}
      has_tables={progress.forecast is not none}
    />
  </div>
}
