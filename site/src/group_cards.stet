// A question's groups as the teacher sees them, with what each student answered.
import widgets/dialog
import ../../src/progress { Group, Member, Progress }
import ./by_table
import ./chat { Messages }
import ./parts { Letter }

pub view Groups(progress: Progress) {
  <section>
    <h2>"Groups"</h2>
    <div class="pools">
      for i, section in by_table.sections(progress.groups, it => it.table_name) key i {
        <div class="pool" style.--groups="{section.groups.size}">
          if section.heading is some(heading) { <h3 class="table-name">{heading}</h3> }
          <ul class="groups">
            for group in section.groups {
              <GroupCard question_id={progress.question.id} group={group}/>
            }
          </ul>
        </div>
      }
    </div>
    if not progress.ungrouped.is_empty() {
      <ul class="groups">
        <li class="card">
          <h3>"No group"</h3>
          for member in progress.ungrouped { <MemberRow member={member}/> }
        </li>
      </ul>
    }
  </section>
}

view GroupCard(question_id: Text, group: Group) {
  var is_reading = false

  <li class="card">
    <h3>
      "Group {group.number}"
      if group.members.all(it => it.first == group.members[0].first) {
        <span class="badge">"Agreed at first"</span>
      }
    </h3>
    for member in group.members { <MemberRow member={member}/> }
    if group.message_count > 0 {
      <button class="link small" on.click={@is_reading = true}>
        "Read {group.message_count.with_noun("message", "messages")}"
      </button>
    }
    if @is_reading {
      <dialog.Dialog aria-label="Group {group.number}" on.close={@is_reading = false}>
        <div class="stack">
          <h2>"Group {group.number}"</h2>
          <Messages question_id={question_id} group_number={group.number}/>
          <button on.click={@is_reading = false}>"Close"</button>
        </div>
      </dialog.Dialog>
    }
  </li>
}

view MemberRow(member: Member) {
  <p class="member">
    <span>{member.name}</span>
    <Answer choice={member.first}/>
    <span class="muted">" → "</span>
    <Answer choice={member.second}/>
  </p>
}

view Answer(choice: Int?) {
  if choice is some(option) {
    <Letter option={option}/>
  } else {
    <span class="letter unanswered" role="img" aria-label="No answer">"–"</span>
  }
}
