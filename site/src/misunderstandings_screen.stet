// Which misunderstandings persist from question to question.
import icons { Icon }
import ../../share/tally { percent }
import ../../src/misunderstandings { Report }
import ../../src/persistence { Reading, Status }
import ./class_layout { ClassLayout }
import ./layout { Field }
import ./rename_dialog { RenameDialog }

view MisunderstandingsScreen(
  class_id: Text,
) at "/teach/{class_id}/misunderstandings" in ClassLayout {
  live reports = await Server.misunderstandings.report(class_id)
  var renaming: Text? = none

  if @reports.is_empty() {
    <p class="empty">
      "The misunderstandings that you name in your questions will be followed here."
    </p>
  } else {
    <p class="muted legend">
      <span><i class="before"></i>"Held it before arguing"</span>
      <span><i></i>"Held it after"</span>
      <span>"Each question counts only the students who answered both times."</span>
    </p>
  }
  <ul class="reports">
    for report in @reports {
      <ReportCard class_id={class_id} report={report} on.rename={@renaming = report.name}/>
    }
  </ul>
  if @renaming is some(name) {
    <RenameMisunderstanding class_id={class_id} old_name={name} on.close={@renaming = none}/>
  }
}

table badge(status: Status) -> (Str, Literal) {
  :persists => ("Persists", "danger")
  :survived => ("Survived last time", "warning")
  :cleared  => ("Gone last time", "success")
  :untested => ("Not tested yet", "")
}

view ReportCard(class_id: Text, report: Report, on.rename) {
  (label, tone) = badge(report.status)

  <li class="card report {report.status.name}">
    <div class="stack">
      <div class="row">
        <h2>{report.name}</h2>
        <span class="badge {tone}">{label}</span>
        <button
          class="ghost icon small"
          aria-label="Rename {report.name}"
          title="Rename"
          on.click={on.rename()}
        >
          <Icon name={icons.pencil}/>
        </button>
      </div>
      if report.readings.last() is some(latest) {
        <p class="muted summary">
          "After arguing about question {latest.number}, {latest.after} of {latest.tested} held it."
          if not report.holders.is_empty() {
            " {report.holders.size.with_noun("student keeps", "students keep")} ending on it:"
          }
        </p>
      }
      if not report.holders.is_empty() {
        <ul class="holders">
          for holder in report.holders {
            <li>
              {holder.name} " "
              <small class="muted">{holder.question_numbers.map(n => "Q{n}").join(", ")}</small>
            </li>
          }
        </ul>
      }
    </div>
    <div class="readings">
      for reading in report.readings { <ReadingBars class_id={class_id} reading={reading}/> }
    </div>
  </li>
}

view ReadingBars(class_id: Text, reading: Reading) {
  <a
    class="reading"
    href="/teach/{class_id}/asked/{reading.question_id}"
    aria-label="Question {reading.number}: {reading.before} before and {reading.after} after, of {reading.tested}"
  >
    <span class="pair">
      <i class="before" style.height="{percent(reading.before, reading.tested)}%">
        <b>"{reading.before}"</b>
      </i>
      <i style.height="{percent(reading.after, reading.tested)}%"><b>"{reading.after}"</b></i>
    </span>
    <span>"Q{reading.number}"</span>
    <small class="muted">"of {reading.tested}"</small>
  </a>
}

view RenameMisunderstanding(class_id: Text, old_name: Text, on.close) {
  // allow(unchecked-edit): The call takes the old name, and is refused if that has changed.
  <RenameDialog
    label="Rename a misunderstanding"
    on.submit={
      await Server.misunderstandings.rename(class_id, old_name, form)
      on.close()
    }
    on.close={on.close()}
  >
    <h2>"Rename it in every question"</h2>
    <p>"If you give it another misunderstanding's name, the two are merged for good."</p>
    view field() {
      <Field label="Name" name="name" value={old_name} required autofocus autocomplete="off"/>
    }
  </RenameDialog>
}
