// Takes a class through drawn courses, with namesakes, missed rounds, removed or renamed students,
// questions that are asked again, deleted or taken back, misunderstandings that are merged, and
// tables and seats that change. After each step, every report has to agree with the plain model,
// and the store's rules have to hold.
import calls { Edit, Seen }
import sim
import server/backend { Tx, User, fake_user }
import server/saved_state
import ../share/terms { Choice, Round, Way }
import ./answering
import ./course_model { Entry, Model, are_alike, students }
import ./deleting { QuestionHeading }
import ./discussion
import ./drafts
import ./misunderstandings
import ./outcome { Outcome }
import ./progress
import ./projector
import ./question { MessageText, Misunderstanding, OptionText, Prompt }
import ./roster
import ./rounds
import ./seating
import ./state { Class, State, TableName, UserName }
import ./tables
import ./wording { Option, Wording }

const class_id = "physics"
const teacher = "tess"

// Questions often share a wording, whatever their options. One that's nearly the same is another.
const prompts: List<Prompt> = ["Which?", "Which?", "Which?", "which?", "Which? "]

// With so few, questions often share a name, and a rename often merges two.
const spellings: List<Text> = ["Heavy", " heavy", "HEAVY ", "Small", "small", "Spin", "Drag"]

// Most of these are alike, or alike to what a namesake would be given.
const student_names: List<UserName> = [
  "Sam", "SAM", " sam ", "Sam (2)", "sam  (3)", "Sam (2) (2)", "Sam K", "Sam  k", "SamK", "Ann",
]

const table_names: List<TableName> = ["Window", " window", "Door", "Back row", "BACK  ROW", "Front"]

fn plain(name: Str) -> Text { name.trim().lower_ascii() }

data Course { db: State = State {}, model: Model = Model {}, now: Moment = Moment.epoch() }

fn Course.new() -> Course {
  var course = Course {}
  course.db.classes.put(class_id, Class { name: "Physics", teacher_id: teacher, code: "A" })
  for id in students {
    account_name = sim.one_of(student_names)
    course.db.names.put(id, account_name)
    course.enter_code(id)
    course.model.join(account_name)
  }

  for _ in 0..Sim.below(4) { course.add_table() }
  for student in 0..students.size { course.move(student) }
  course
}

// Makes one change as the server would, and fails if that breaks one of the store's rules.
fn Course.change(edit self, user_id: Str, make: fn(User, edit State, edit Tx)) {
  before = copy @db
  @now += 1s  // A fake Tx makes its ids from the time.
  var tx = saved_state.fake_tx(user_id, @now)
  make(fake_user(user_id), edit @db, edit tx)
  saved_state.run_rules(before, @db, edit tx)
  expect tx.broken_rule?.text() is none
}

// ## Steps

fn Course.enter_code(edit self, id: Str) {
  @change(id, (user, db, _) => { _ = roster.join(user, edit db, "A") })
}

fn Course.write(edit self) {
  size = 2 + Sim.below(3)
  correct = Sim.below(size)
  options = List.filled_by(size, i => Option {
    text: OptionText("Option {i}"),
    is_correct: i == correct,
    misunderstanding: sim.one_of(spellings),
  })

  prompt = sim.one_of(prompts)
  var id = ""
  @change(teacher, (user, db, tx) => {
    id = drafts.add(user, edit db, edit tx, class_id, Wording { prompt, options })
  })

  names = options.map(it => if it.is_correct { none } else { some(plain(it.misunderstanding)) })
  @model.entries.push(Entry { id, prompt, names })
}

// Any draft may be asked, so questions aren't asked in the order of their ids.
fn Course.ask(edit self) {
  id = sim.one_of(@model.entries.filter(it => it.stage is :draft)).id
  @change(teacher, (user, db, _) => rounds.ask(user, edit db, id))
  number = (@model.asked().last()?.number else 0) + 1
  for edit entry in @model.entries {
    if entry.id == id { (entry.stage, entry.number) = (:first_round, number) }
  }
}

// Any question may be tried, and it works for one that has closed if none is open.
fn Course.ask_again(edit self) {
  earlier = sim.one_of(@model.closed() + @model.closed() + @model.entries)
  var added: Text? = none
  @change(teacher, (user, db, tx) => {
    added = some(rounds.ask_again(user, edit db, edit tx, earlier.id)) catch _ { none }
  })

  expect (added is not none)
    == (earlier.stage is :closed and not @model.entries.any(it => it.stage.is_open()))
  id = added else return
  number = (@model.asked().last()?.number else 0) + 1
  @model.entries.push(Entry {
    id,
    prompt: earlier.prompt,
    names: earlier.names,
    stage: :first_round,
    number,
    repeats: earlier.id,
  })
}

// Most of the class answers, and some of them may have done so already. Those who have a group also
// send it their id.
fn Course.answer(edit self, open: Int) {
  entry = copy @model.entries[open]
  round = if entry.stage is :first_round { Round.first } else { Round.second }
  for student, id in students {
    if @model.removed.has(student) or Sim.below(5) == 4 { continue }
    choice = Choice(Sim.below(entry.names.size))
    @change(id, (user, db, _) => answering.answer(user, edit db, entry.id, round, choice))
    match round {
      :first => @model.entries[open].first[student] = choice
      :second => @model.entries[open].second[student] = choice
    }

    if answering.one(fake_user(id), @db, entry.id).seat is not none {
      @change(id, (user, db, _) => discussion.send(user, edit db, entry.id, MessageText(id)))
    }
  }
}

fn Course.close(edit self, open: Int) {
  entry = copy @model.entries[open]
  if entry.stage is :second_round {
    @change(teacher, (user, db, _) => rounds.close_second(user, edit db, entry.id))
    @model.entries[open].stage = :closed
  } else if entry.first.any(it => it is not none) {
    (seed, way) = (Sim.below(1000), if Sim.below(4) == 3 { Way.whole_room } else { Way.at_tables })
    @change(
      teacher,
      (user, db, tx) => rounds.close_first_now(user, edit db, edit tx, entry.id, way, seed),
    )
    @model.entries[open].stage = :second_round
    @model.entries[open].pools = @model.pools(entry, way)
  }
}

fn Course.take_back(edit self, open: Int) {
  entry = @model.entries.remove(open)
  @change(teacher, (user, db, tx) => deleting.take_back(user, edit db, edit tx, entry.id))
  first_draft = drafts.list(fake_user(teacher), @db, class_id)[0]
  @model.entries.push(Entry { id: first_draft.id, prompt: entry.prompt, names: entry.names })
}

fn Course.delete(edit self) {
  entry = @model.entries.remove(Sim.below(@model.entries.size))
  seen = Seen.of(QuestionHeading { id: entry.id, prompt: entry.prompt, stage: entry.stage })
  @change(teacher, (user, db, _) => deleting.delete_question(user, edit db, seen))
}

fn Course.rename(edit self) {
  old_name = sim.one_of(drafts.misunderstandings(fake_user(teacher), @db, class_id))
  name = Misunderstanding(sim.one_of(spellings))
  @change(
    teacher,
    (user, db, _) => misunderstandings.rename(user, edit db, class_id, old_name, name),
  )
  for edit entry in @model.entries {
    for edit it in entry.names {
      if it == plain(old_name) { it = plain(name) }
    }
  }
}

// Removes a student, or lets one back in, who then enters the code again.
fn Course.toggle_student(edit self) {
  student = @model.removed.keys().first() else Sim.below(students.size)
  is_removed = not @model.removed.has(student)
  @change(
    teacher,
    (user, db, _) => roster.set_removed(user, edit db, class_id, students[student], is_removed),
  )
  if not is_removed { @enter_code(students[student]) }
  if is_removed { @model.seat(student, none) }
  @model.removed = if is_removed { Set.of([student]) } else { Set() }
  for edit entry in @model.entries {
    if is_removed and entry.stage is :first_round { entry.first[student] = none }
  }
}

fn Course.rename_student(edit self) {
  (student, name) = (Sim.below(students.size), Text(sim.one_of(student_names)))
  renaming = Edit.of(@model.goes_by[student], name)
  var is_accepted = true
  @change(teacher, (user, db, _) => {
    _ = roster.rename(user, edit db, class_id, students[student], renaming) catch _ {
      is_accepted = false
    }
  })

  expect is_accepted == @model.rename(student, name)
}

fn Course.add_table(edit self) {
  name = sim.one_of(table_names)
  var added: Text? = none
  @change(teacher, (user, db, tx) => {
    added = some(tables.add(user, edit db, edit tx, class_id, name)) catch _ { none }
  })

  expect (added is none) == @model.tables.any(it => are_alike(it.name, name))
  if added is some(id) { @model.tables.push(course_model.Table { id, name }) }
}

fn Course.rename_table(edit self, at: Int) {
  (table, name) = (copy @model.tables[at], sim.one_of(table_names))
  var is_accepted = true
  @change(teacher, (user, db, _) => {
    _ = tables.rename(
      user,
      edit db,
      class_id,
      table.id,
      Edit.of(TableName(table.name), name),
    ) catch _ {
      is_accepted = false
    }
  })

  expect is_accepted == @model.tables.all(it => it.id == table.id or not are_alike(it.name, name))
  if is_accepted { @model.tables[at].name = name }
}

fn Course.delete_table(edit self, at: Int) {
  table = @model.tables.remove(at)
  seen = Seen.of(tables.Table { id: table.id, name: TableName(table.name) })
  @change(teacher, (user, db, _) => tables.delete(user, edit db, class_id, seen))
}

// The student or the teacher chooses, and usually chooses a table.
fn Course.move(edit self, student: Int) {
  if @model.removed.has(student) { return }
  table_id = sim.one_of((@model.tables + @model.tables).map(it => some(copy it.id)) + [none])
  if Sim.below(2) == 0 {
    @change(students[student], (user, db, _) => seating.sit(user, edit db, class_id, table_id))
  } else {
    @change(
      teacher,
      (user, db, _) => seating.seat(user, edit db, class_id, students[student], table_id),
    )
  }

  @model.seat(student, table_id)
}

fn Course.rearrange(edit self) {
  count = @model.tables.size
  match Sim.below(10) {
    9 if count > 0 => @delete_table(Sim.below(count))
    8 if count > 0 => @rename_table(Sim.below(count))
    7 => @add_table()
    else => @move(Sim.below(students.size))
  }
}

fn Course.step(edit self) {
  open = @model.entries.find_where(it => it.stage.is_open())
  has_draft = @model.entries.any(it => it.stage is :draft)
  match (Sim.below(20), open) {
    (19, _) if not @model.entries.is_empty() => @delete()
    (18, _) if not @model.entries.is_empty() => @rename()
    (17, _) => @toggle_student()
    (16, some(at)) => @take_back(at)
    (15, some(at)) => @close(at)
    (13..=14, some(at)) => @answer(at)
    (0..=11, some(at)) => {
      @answer(at)
      @close(at)
    }
    (12, some(_)) | (8..=13, none) if not @model.closed().is_empty() => @ask_again()
    (0..=11, none) if has_draft => @ask()
    else => @write()
  }
}

// ## Comparisons

fn Course.compare_report(self) {
  report = misunderstandings.report(fake_user(teacher), @db, class_id)
  expect report.map(it => plain(it.name)).sorted() == @model.names()
  for it in report {
    name = plain(it.name)
    expect it.status.name == @model.status(name)
    expect it.holders.map(holder => (copy holder.name, copy holder.question_numbers))
      == @model.holders(name).map(((id, numbers)) => (@model.name_of(id), copy numbers)).sorted()
    expect it.readings.map(at => (at.number, at.tested, at.before, at.after))
      == @model.readings(name)
  }

  // Those that need most attention come first.
  statuses: List<Str> = ["persists", "survived", "cleared", "untested"]
  ranks =
    report.map(it => (statuses.find(it.status.name) else panic("no such status"), -it.holders.size))
  expect ranks == ranks.sorted()
}

fn Course.compare_students(self) {
  listed = roster.list(fake_user(teacher), @db, class_id)
  expect listed.map(it => copy it.id) == students
  for student, it in listed {
    counted = @model.closed().filter(entry => entry.both(student) is not none)
    expect it.is_removed == @model.removed.has(student) and it.answered == counted.size
    expect it.right_at_first == counted.count(entry => entry.first[student] == entry.correct())
    expect it.right_after == counted.count(entry => entry.second[student] == entry.correct())
    expect it.persistent.map(name => plain(name)).sorted()
      == @model.names().filter(name => @model.holders(name).any(holder => holder.0 == it.id))
  }
}

fn Course.compare_names(self) {
  user = fake_user(teacher)
  listed = roster.list(user, @db, class_id).map(it => copy it.name)
  expect listed.all(name => listed.count(other => are_alike(name, other)) == 1)
  expect listed == @model.goes_by

  var groups = List<List<Text>>()
  for entry in @model.asked() {
    shown = progress.one(user, @db, entry.id)
    expect shown.awaited == @model.awaited(entry)
    expect shown.ungrouped.all(it => it.name == @model.name_of(it.id))
    for group in shown.groups { @compare_group(entry.id, group) }
    groups = shown.groups.map(group => group.members.map(it => copy it.name))
  }

  expect (projector.slide(user, @db, class_id).question?.groups else []).map(it => copy it.names)
    == groups
}

fn Course.compare_group(self, id: Text, group: progress.Group) {
  expect group.members.all(it => it.name == @model.name_of(it.id))
  messages = discussion.messages(fake_user(teacher), @db, id, group.number)
  expect messages.all(it => it.author == @model.name_of(it.text))
  for student, student_id in students {
    if @model.removed.has(student) or not group.members.any(it => it.id == student_id) { continue }
    expect answering.one(fake_user(student_id), @db, id).seat?.partners
      == group.members.filter(it => it.id != student_id).map(it => copy it.name)
  }
}

fn Course.compare_seats(self) {
  listed = tables.list(fake_user(teacher), @db, class_id)
  expect listed.map(it => (copy it.id, Text(it.name)))
    == @model.tables.map(it => (copy it.id, copy it.name))
  sitters = seating.list(fake_user(teacher), @db, class_id)
  expect sitters.size == students.size - @model.removed.size
  for student, id in students {
    if @model.removed.has(student) { continue }
    table_id = @model.table_of(student)
    expect sitters.has(seating.Sitter { id, name: @model.name_of(id), table_id })
    expect seating.own(fake_user(id), @db, class_id) == seating.OwnSeat { tables: listed, table_id }
  }
}

// The model's pools are as they were when the round closed, whatever has happened since.
fn Course.compare_pools(self, entry: Entry) {
  shown = progress.one(fake_user(teacher), @db, entry.id)
  expect (shown.forecast is not none)
    == (entry.stage is :first_round and not @model.tables.is_empty())
  if shown.forecast is some(forecast) {
    expect forecast.answered == entry.first.count(it => it is not none)
    expect forecast.at_tables == entry.most_challenged(@model.pools(entry, :at_tables))
    expect forecast.whole_room == entry.most_challenged(@model.pools(entry, :whole_room))
  }

  expect shown.groups.map(it => copy it.table_name)
    == entry.pools.flat_map(pool => List.filled(pool.members.size.ceil_div(3), pool.table))
  expect shown.groups.sum(group => {
    group.members.count(it => group.members.any(other => other.first != it.first))
  }) == entry.most_challenged(entry.pools)

  for pool in entry.pools {
    groups = shown.groups.filter(it => it.table_name == pool.table)
    expect groups.flat_map(group => group.members.map(it => copy it.id)).sorted()
      == pool.members.map(student => copy students[student])
    for student in pool.members {
      if @model.removed.has(student) { continue }
      group = answering.one(fake_user(students[student]), @db, entry.id).seat
      expect group?.table_name == pool.table and group?.is_visitor == (pool.visitor == student)
    }
  }
}

fn Course.compare_repeat(self, entry: Entry) {
  shown = progress.one(fake_user(teacher), @db, entry.id)
  expect shown.question.repeat_of == @model.earlier_of(entry)?.number
  expect shown.comparison.map(
    it => (it.began_right, it.counted, it.lapses.map(lapse => (copy lapse.name, Int(lapse.first))))
  ) == @model.comparison(entry)
}

fn compare_outcome(outcome: Outcome, entry: Entry) {
  (tally, moves) = (outcome.tally, entry.moves())
  expect outcome.correct == entry.correct()
  expect outcome.options.map(it => it.misunderstanding.map(name => plain(name))) == entry.names
  expect tally.changed_minds() == moves.count(move => move.0 != move.1)
  for option in 0..entry.names.size {
    expect tally.first[option] == entry.first.count(it => it == option)
    expect tally.second[option] == entry.second.count(it => it == option)
    expect tally.moves[option]
      == List.filled_by(entry.names.size, to => moves.count(it => it == (option, to)))
  }
}

fn Course.compare_questions(self) {
  (listed, asked) = (progress.list(fake_user(teacher), @db, class_id), @model.asked().reversed())
  expect listed.map(it => (it.number, it.stage)) == asked.map(it => (it.number, it.stage))
  for i, entry in asked { compare_outcome(listed[i].outcome, entry) }

  student = Sim.below(students.size)
  if @model.removed.has(student) { return }
  user = fake_user(students[student])
  expect answering.earlier(user, @db, class_id)
      .map(it => (it.number, it.first, it.second, it.correct))
    == @model.closed()
      .reversed()
      .map(it => (it.number, it.first[student], it.second[student], @model.told_correct(it)))
  for entry in @model.closed() {
    expect answering.one(user, @db, entry.id).outcome?.correct == @model.told_correct(entry)
  }

  latest = answering.latest(user, @db, class_id)
  expect latest?.id == asked.first()?.id
  expect (latest?.outcome is not none) == (asked.first()?.stage == :closed)
  if latest?.outcome is some(outcome) { compare_outcome(outcome, asked[0]) }
}

type Length = Int where 20 <= it <= 50

test "every report agrees with a plain model, on drawn courses" (length: Length) {
  set_time_limit(2m)
  var course = Course()
  for _ in 0..length {
    course.step()
    if Sim.below(5) == 4 { course.rename_student() }
    if Sim.below(2) == 1 { course.rearrange() }
    course.compare_report()
    course.compare_students()
    course.compare_names()
    course.compare_questions()
    course.compare_seats()
    for entry in course.model.asked() {
      course.compare_pools(entry)
      course.compare_repeat(entry)
    }
  }
}
