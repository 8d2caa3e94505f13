// What the server saves, and the rules that it follows. Rows are held in memory, and each change is
// synced to a log on disk before the reply is sent. rules.stet spells out each rule.
import server/members
import server/private_rows { Private }
import server/saved_state { Tx }
import server/store
import ../share/terms { Choice, Round }
import ./alike
import ./join_code
import ./question { AnswerKey, Group, Message, Question, QuestionIndexes }
import ./quota
import ./roles { Role }
import ./rules
import ./student_names { NameIndexes }

// A form shows the message that follows each `where`.
pub type UserName = Text
  where not it.is_blank() and it.char_count() <= 100, "Enter a name of up to 100 characters."

pub type ClassName = Text
  where not it.is_blank() and it.char_count() <= 80, "Enter a name of up to 80 characters."

pub type TableName = Text
  where not it.is_blank() and it.char_count() <= 40, "Enter a name of up to 40 characters."

// By class, and by the name's `alike.key`.
pub data TableIndexes { taken: store.Index<(Text, Text)> }

pub TableIndexes is store.Indexes<(Text, Text), TableName> {
  fn add_keys(edit self, ids: (Text, Text), name: TableName) {
    @taken.add_unique((ids.0, alike.key(name)))
  }
}

pub data Class { name: ClassName, teacher_id: Text, code: Text }

pub data ClassIndexes { teacher: store.Index<Text>, code: store.Index<Text> }

pub ClassIndexes is store.Indexes<Text, Class> {
  fn add_keys(edit self, _id: Text, class: Class) {
    @teacher.add(class.teacher_id)
    @code.add_unique(join_code.key(class.code))
  }
}

// A removed student keeps their row, so that the class's code doesn't let them back in.
pub type Enrollment = enrolled | removed

pub data StudentIndexes { enrolled: store.Index<Text>, class: store.Index<Text> }

pub StudentIndexes is store.Indexes<(Text, Text), Enrollment> {
  fn add_keys(edit self, key: (Text, Text), enrollment: Enrollment) {
    if enrollment is :removed { return }
    @class.add(key.0)
    @enrolled.add(key.1)
  }
}

pub type State {
  // Accounts' names, by user id. A class shows its students by `student_names` instead.
  pub names: store.Table<Text, UserName> = store.Table(),
  pub classes: store.Table<Text, Class, store.InMemory, ClassIndexes> = store.Table(),  // by id

  // By class and student.
  pub students: store.Table<(Text, Text), Enrollment, store.InMemory, StudentIndexes> =
    store.Table(),

  // By class and student. With its number, a name can be longer than a UserName.
  pub student_names: store.Table<(Text, Text), Text, store.InMemory, NameIndexes> = store.Table(),

  // By class and id, so a class's are in the order that they were added.
  pub tables: store.Table<(Text, Text), TableName, store.InMemory, TableIndexes> = store.Table(),

  // The id of the table that a student sits at, by class and student.
  pub seats: store.Table<(Text, Text), Text> = store.Table(),

  // by id
  pub questions: store.Table<Text, Question, store.InMemory, QuestionIndexes> = store.Table(),

  // By question. Each belongs to the teacher, and only access.stet and the rules can look inside.
  pub keys: store.Table<Text, Private<AnswerKey>> = store.Table(),

  // By question, round and student. Each belongs to its student, and is guarded as the keys are.
  pub answers: store.Table<(Text, Int, Text), Private<Choice>> = store.Table(),

  pub groups: store.Table<Text, List<Group>> = store.Table(),  // by question

  // By question, group number and position.
  pub messages: store.Table<(Text, Int, Int), Message> = store.Table(),
}

pub State is store.Tables

pub fn State.class_size(self, class_id: Str) -> Int { @students.count_by(it => it.class, class_id) }

// The ids of a class's students, leaving out those who have been removed.
pub fn State.enrolled(self, class_id: Str) -> List<Text> {
  claim every id: Text {
    result.has(id) == (@students.row((class_id, id)) is some(:enrolled))
  }

  @students.all_with_key(it => it.class, class_id).keys().map(key => copy key.1)
}

// Those that have been asked come first, and then the drafts.
pub fn State.question_ids(self, class_id: Str) -> List<Text> {
  claim every id: Text {
    if @questions.row(id)?.class_id == class_id { result.has(id) }
  }

  @questions.all_by(it => it.asked).under(class_id).keys()
    + @questions.all_by(it => it.drafts).under(class_id).keys()
}

// The question that's in its first or second round, and its id.
pub fn State.open_question(self, class_id: Str) -> (Text, Question)? {
  @questions.find(it => it.open, class_id)
}

// The question that was asked last, and its id.
pub fn State.latest_question(self, class_id: Str) -> (Text, Question)? {
  @questions.all_by(it => it.asked).under(class_id).reversed().limit(1).to_list().first()
}

// The number of the question that this one repeats. A repeat whose earlier question has been
// deleted is an ordinary question.
pub fn State.repeat_of(self, question: Question) -> Int? {
  @questions.read(try question.earlier_id, earlier => earlier.number)
}

// The ids of the students who haven't answered in the question's open round, if it has one.
pub fn State.awaited(self, id: Str, question: Question) -> List<Text> {
  round = Round.all.first_where(it => it.stage == question.stage) else return []
  @enrolled(question.class_id)
    .filter(student_id => not @answers.has((id, round.number, student_id)))
}

pub const database = saved_state.Database<State>.new()

// Users sign in with an email address that they've shown is theirs. Their session is in a cookie.
pub const store_options: saved_state.Options = saved_state.Options {
  members: members.Options {
    token_transport: :cookie,
    names: :confirmed_emails,
    // So that an admin who leaves can be removed by another. Any admin can then demote or disable
    // the rest.
    top_role: Role.admin.rank(),
  },
}

pub State is saved_state.Stored {
  keeps_members = true
  keeps_jobs = true
  staff_role = Role.staff.rank()  // The lowest rank for an export that takes `Staff`.

  // This runs after every change, whichever mutation, job or sign-up made it. If a rule is broken,
  // nothing is saved, and the first such rule is the one that's reported.
  fn rules(before: State, after: State, edit tx: Tx) {
    // A new table won't compile until it's listed here, as a reminder to give it a rule.
    State {
      names: _,
      classes: _,
      students: _,
      student_names: _,
      tables: _,
      seats: _,
      questions: _,
      keys: _,
      answers: _,
      groups: _,
      messages: _,
    } = after

    guard_people(before, after, edit tx)
    guard_seating(before, after, edit tx)
    guard_questions(before, after, edit tx)
    guard_rounds(before, after, edit tx)

    // Stet proves those functions' rules for each mutation only if this one has a `proved require`
    // of its own, so one rule has to stay here.
    kept_messages = tx.keeps_rule(
      "only a group's members write to it, during the second round",
      rules.members_write_messages(before, after, tx.user_id),
    )
    proved require kept_messages

    tx.guard_rule(
      "what's deleted leaves nothing behind",
      rules.nothing_is_left_behind(before, after),
    )

    tx.guard_rule(
      "the teacher's key fits the question, and its answer is fixed once it's asked",
      rules.keys_fit_their_questions(before, after, tx.user_id),
    )

    quota.guard(before, after, edit tx)
  }
}

// ## The rules, by subject
//
// Every rule is checked on every change. Where one has a `proved require`, `stet prove` also shows
// that no mutation breaks it.

fn guard_people(before: State, after: State, edit tx: Tx) {
  tx.guard_rule(
    "only staff can set someone else's name",
    rules.only_staff_name_others(before, after, tx.user_id, tx.role),
  )

  kept_classes = tx.keeps_rule(
    "only its teacher changes a class",
    rules.only_teachers_change_classes(before, after, tx.user_id),
  )
  proved require kept_classes

  kept_roster = tx.keeps_rule(
    "students join by themselves, and only the teacher removes them",
    rules.students_join_by_themselves(before, after, tx.user_id),
  )
  proved require kept_roster

  tx.guard_rule(
    "a class has a name for each of its students, and for nobody else",
    rules.students_have_names(before, after),
  )

  kept_names = tx.keeps_rule(
    "only a class's teacher renames its students",
    rules.only_teachers_rename_students(before, after, tx.user_id),
  )
  proved require kept_names
}

fn guard_seating(before: State, after: State, edit tx: Tx) {
  kept_tables = tx.keeps_rule(
    "only a class's teacher changes its tables",
    rules.only_teachers_change_tables(before, after, tx.user_id),
  )
  proved require kept_tables

  kept_seats = tx.keeps_rule(
    "only a student and their teacher change their seat",
    rules.students_or_teachers_change_seats(before, after, tx.user_id),
  )
  proved require kept_seats

  tx.guard_rule(
    "a seat is a student's, at one of their class's tables",
    rules.students_sit_at_tables(before, after),
  )
}

fn guard_questions(before: State, after: State, edit tx: Tx) {
  kept_questions = tx.keeps_rule(
    "only a class's teacher changes its questions",
    rules.only_teachers_change_questions(before, after, tx.user_id),
  )
  proved require kept_questions

  kept_stages = tx.keeps_rule(
    "a question moves on a step at a time, and is fixed once it's asked",
    rules.questions_move_in_order(before, after),
  )
  proved require kept_stages

  kept_repeats = tx.keeps_rule(
    "a repeat is a new copy of a closed question of its class",
    rules.repeats_copy_closed_questions(before, after),
  )
  proved require kept_repeats
}

fn guard_rounds(before: State, after: State, edit tx: Tx) {
  kept_answers = tx.keeps_rule(
    "students answer for themselves, while the round is open",
    rules.students_answer_in_time(before, after, tx.user_id),
  )
  proved require kept_answers

  kept_groups = tx.keeps_rule("groups never change", rules.groups_are_fixed(before, after))
  proved require kept_groups

  tx.guard_rule(
    "everyone who answered lands in exactly one group",
    rules.groups_cover_the_answers(before, after),
  )

  tx.guard_rule(
    "at tables, everyone is grouped in their own pool",
    rules.groups_keep_to_their_pools(before, after),
  )

  tx.guard_rule(
    "groups mix different answers wherever they can",
    rules.groups_are_mixed(before, after),
  )
}
