// These tests break each rule in `State.rules` on purpose. The mutations never do, so nothing else
// would notice if a rule were weakened or removed.
import ../share/terms { Stage }
import ./question { Meaning, Members }

fn physics(teacher_id: Str, code: Str = "A") -> Class {
  Class { name: "Physics", teacher_id, code }
}

fn enroll(edit db: State, id: Str) {
  db.students.insert(("physics", id), :enrolled)
  db.student_names.insert(("physics", id), id)
}

// Tess teaches the class "physics", to Ann, Bo and Cy. She has removed Rex.
fn school() -> State {
  var db = State {}
  db.classes.insert("physics", physics("tess"))
  for id in ["ann", "bo", "cy", "rex"] { enroll(edit db, id) }
  db.students.put(("physics", "rex"), :removed)
  db
}

// Returns the name of the rule that `user_id` would break by making this edit, or "allowed". A rule
// that has a message goes by that.
fn verdict(before: State, user_id: Str, role: Int = 0, make_edit: fn(edit State)) -> Text {
  var after = copy before, tx = saved_state.fake_tx(user_id, Moment.epoch(), role)
  make_edit(edit after)
  saved_state.run_rules(before, after, edit tx)
  if tx.broken_rule is some(rule) { "{rule.text()}" } else { "allowed" }
}

test "only staff can set someone else's name" {
  expect verdict(school(), "ann", db => db.names.put("ann", "Ann")) == "allowed"
  expect verdict(school(), "bo", Role.staff.rank(), db => db.names.put("ann", "Ann")) == "allowed"
  expect verdict(school(), "bo", db => db.names.put("ann", "Ann"))
    == "only staff can set someone else's name"
}

test "only its teacher changes a class" {
  rule = "only its teacher changes a class"
  expect verdict(school(), "ann", db => db.classes.put("art", physics("ann", "B"))) == "allowed"
  expect verdict(school(), "ann", db => db.classes.put("art", physics("tess", "B"))) == rule
  expect verdict(school(), "ann", db => db.classes.put("physics", physics("ann"))) == rule
  expect verdict(school(), "ann", db => db.classes.remove("physics")) == rule
}

test "students join by themselves, and only the teacher removes them" {
  rule = "students join by themselves, and only the teacher removes them"
  expect verdict(school(), "di", db => enroll(edit db, "di")) == "allowed"
  expect verdict(school(), "tess", db => db.students.put(("physics", "bo"), :removed)) == "allowed"
  expect verdict(school(), "tess", db => enroll(edit db, "di")) == rule
  expect verdict(school(), "ann", db => db.students.put(("physics", "bo"), :removed)) == rule
  expect verdict(school(), "rex", db => db.students.put(("physics", "rex"), :enrolled)) == rule
}

test "a class has a name for each of its students, and for nobody else" {
  rule = "a class has a name for each of its students, and for nobody else"
  expect verdict(school(), "di", db => db.students.put(("physics", "di"), :enrolled)) == rule
  expect verdict(school(), "di", db => db.student_names.put(("physics", "di"), "Di")) == rule
  expect verdict(school(), "tess", db => db.student_names.remove(("physics", "rex"))) == rule
  expect verdict(school(), "tess", db => db.students.remove(("physics", "rex"))) == rule
}

test "only a class's teacher renames its students" {
  (user_id, role) = each(("tess", 0), ("ann", 0), ("bo", 0), ("", 0), ("al", Role.admin.rank()))
  expect verdict(school(), user_id, role, db => db.student_names.put(("physics", "ann"), "Annie"))
    == if user_id == "tess" { "allowed" } else { "only a class's teacher renames its students" }
}

test "only a class's teacher changes its tables" {
  (user_id, role) = each(("tess", 0), ("ann", 0), ("", 0), ("al", Role.admin.rank()))
  expected = if user_id == "tess" { "allowed" } else { "only a class's teacher changes its tables" }
  var before = school()
  before.tables.put(("physics", "t1"), "Window")
  expect verdict(before, user_id, role, db => db.tables.put(("physics", each("t1", "t2")), "Door"))
    == expected
  expect verdict(before, user_id, role, db => db.tables.remove(("physics", "t1"))) == expected
}

// The school, where Ann sits at the table "window".
fn seated_school() -> State {
  var db = school()
  db.tables.insert(("physics", "window"), "Window")
  db.tables.insert(("art", "easel"), "Easel")
  db.seats.insert(("physics", "ann"), "window")
  db
}

test "only a student and their teacher change their seat" {
  (rule, before) = ("only a student and their teacher change their seat", seated_school())
  (user_id, role) = each(("tess", 0), ("ann", 0), ("bo", 0), ("", 0), ("al", Role.admin.rank()))
  expect verdict(before, user_id, role, db => db.seats.remove(("physics", "ann")))
    == if user_id is "tess" | "ann" { "allowed" } else { rule }
  expect verdict(before, user_id, role, db => db.seats.put(("physics", "bo"), "window"))
    == if user_id is "tess" | "bo" { "allowed" } else { rule }
}

test "a seat is a student's, at one of their class's tables" {
  (rule, before) = ("a seat is a student's, at one of their class's tables", seated_school())
  expect verdict(before, "bo", db => db.seats.put(("physics", "bo"), each("easel", ""))) == rule
  expect verdict(before, "tess", db => db.seats.put(("physics", each("rex", "di")), "window"))
    == rule
  expect verdict(before, "tess", db => db.students.put(("physics", "ann"), :removed)) == rule
  expect verdict(before, "tess", db => db.tables.remove(("physics", "window"))) == rule
}

fn question_at(stage: Stage) -> Question {
  Question {
    class_id: "physics",
    prompt: "Which?",
    options: ["Brick", "Neither"],
    stage,
    number: 1,
  }
}

fn key_of(owner: Str, meanings: List<Meaning>) -> Private<AnswerKey> {
  Private(owner, AnswerKey { meanings, explanation: "" })
}

// The school, with the question "q" at this stage.
fn school_at(stage: Stage) -> State {
  var db = school()
  db.questions.insert("q", question_at(stage))
  db.keys.insert("q", key_of("tess", [:misled_by("Heavy"), :correct]))
  db
}

test "only a class's teacher changes its questions" {
  (rule, before) = ("only a class's teacher changes its questions", school_at(:draft))
  reworded = Question { ..question_at(:draft), prompt: "What?" }
  expect verdict(before, "tess", db => db.questions.put("q", reworded)) == "allowed"
  expect verdict(before, "ann", db => db.questions.put(each("q", "r"), reworded)) == rule
  expect verdict(before, "ann", db => db.questions.remove("q")) == rule
}

test "the teacher's key fits the question, and its answer is fixed once it's asked" {
  rule = "the teacher's key fits the question, and its answer is fixed once it's asked"
  (draft, asked) = (school_at(:draft), school_at(:first_round))
  swapped = key_of("tess", [:correct, :misled_by("Heavy")])
  renamed = key_of("tess", [:misled_by("Weight"), :correct])
  expect verdict(draft, "tess", db => db.keys.put("q", swapped)) == "allowed"
  expect verdict(asked, "tess", db => db.keys.put("q", renamed)) == "allowed"
  expect verdict(asked, "tess", db => db.keys.put("q", swapped)) == rule
  expect verdict(draft, "tess", db => db.keys.put("q", key_of("tess", [:correct]))) == rule
  expect verdict(draft, "tess", db => db.keys.remove("q")) == rule
  longer = Question { ..question_at(:draft), options: ["Brick", "Neither", "Marble"] }
  expect verdict(draft, "tess", db => db.questions.put(each("q", "r"), longer)) == rule
  expect verdict(draft, "ann", db => db.keys.put("q", key_of("ann", [
    :correct, :misled_by("Heavy"),
  ]))) == rule
}

fn move_to(edit db: State, stage: Stage) { db.questions.put("q", question_at(stage)) }

test "a question moves on a step at a time, and is fixed once it's asked" {
  rule = "a question moves on a step at a time, and is fixed once it's asked"
  expect verdict(school_at(:draft), "tess", db => move_to(edit db, :first_round)) == "allowed"
  expect verdict(school_at(:second_round), "tess", db => move_to(edit db, :closed)) == "allowed"
  expect verdict(school(), "tess", db => move_to(edit db, :first_round)) == rule
  expect verdict(school_at(:first_round), "tess", db => move_to(edit db, each(:draft, :closed)))
    == rule
  expect verdict(school_at(:closed), "tess", db => move_to(edit db, :second_round)) == rule

  reworded = Question { ..question_at(each(:second_round, :closed)), prompt: "What?" }
  expect verdict(school_at(:second_round), "tess", db => db.questions.put("q", reworded)) == rule
}

fn add_repeat(edit db: State, repeat: Question) {
  db.questions.put("r", repeat)
  db.keys.put("r", key_of("tess", [:misled_by("Heavy"), :correct]))
}

test "a repeat is a new copy of a closed question of its class, and begins in its first round" {
  rule = "a repeat is a new copy of a closed question of its class"
  repeat = Question { ..question_at(:first_round), number: 2, earlier_id: "q" }
  var before = school_at(:closed)
  before.classes.put("art", physics("tess", "B"))
  expect verdict(before, "tess", db => add_repeat(edit db, repeat)) == "allowed"
  expect verdict(school_at(:draft), "tess", db => add_repeat(edit db, repeat)) == rule
  wrong: List<Question> = [
    Question { ..repeat, prompt: "What?" },
    Question { ..repeat, options: ["Neither", "Brick"] },
    Question { ..repeat, class_id: "art" },
    Question { ..repeat, earlier_id: "gone" },
  ]

  for it in wrong {
    expect verdict(before, "tess", db => add_repeat(edit db, it)) == rule
  }

  for stage in [Stage.draft, :second_round, :closed] {
    expect verdict(before, "tess", db => add_repeat(edit db, Question { ..repeat, stage }))
      == "a question moves on a step at a time, and is fixed once it's asked"
  }

  add_repeat(edit before, question_at(:draft))
  expect verdict(before, "tess", db => add_repeat(edit db, repeat)) == rule
}

fn answer(edit db: State, student_id: Str, round: Int) {
  db.answers.put(("q", round, student_id), Private<Choice>(student_id, 0))
}

test "students answer for themselves, while the round is open" {
  rule = "students answer for themselves, while the round is open"
  (first, second) = (school_at(:first_round), school_at(:second_round))
  expect verdict(first, "ann", db => answer(edit db, "ann", 1)) == "allowed"
  expect verdict(second, "ann", db => answer(edit db, "ann", 2)) == "allowed"
  expect verdict(first, "ann", db => answer(edit db, "ann", 2)) == rule
  expect verdict(second, "ann", db => answer(edit db, "ann", 1)) == rule
  expect verdict(school_at(:closed), "ann", db => answer(edit db, "ann", 2)) == rule
  expect verdict(first, "tess", db => answer(edit db, "ann", 1)) == rule
  expect verdict(first, "rex", db => answer(edit db, "rex", 1)) == rule

  var answered = copy first
  answer(edit answered, "ann", 1)
  expect verdict(answered, "tess", db => db.answers.remove(("q", 1, "ann"))) == rule
}

fn groups_of(lists: [Members]) -> List<Group> { lists.map(members => Group { members }) }

test "everyone who answered lands in exactly one group" {
  var before = school_at(:first_round)
  for id in ["ann", "bo", "cy"] { answer(edit before, id, 1) }
  groups: List<Members> = each(
    [["cy", "ann", "bo"]],
    [],
    [["ann", "bo"]],
    [["ann", "bo"], ["bo", "cy"]],
    [["ann", "bo"], ["cy", "rex"]],
  )

  outcome = verdict(before, "tess", db => {
    move_to(edit db, :second_round)
    db.groups.put("q", groups_of(groups))
  })

  is_right = groups.first()?.size == 3
  expect outcome
    == if is_right { "allowed" } else { "everyone who answered lands in exactly one group" }
}

// Returns the verdict on saving these groups. Each letter is a student, and what they answered.
fn verdict_on_groups(letters: [Str]) -> Text {
  var before = school_at(:first_round), groups = List<Group>()
  for number, choices in letters {
    members = Members(List.filled_by(choices.size, place => "s{number}-{place}"))
    for place, id in members {
      before.answers.put(("q", 1, id), Private(id, Choice(Int(choices[place]) - 'A')))
    }

    groups.push(Group { members })
  }

  verdict(before, "tess", db => {
    move_to(edit db, :second_round)
    db.groups.put("q", groups)
  })
}

test "groups mix different answers wherever they can" {
  (best, worse): (List<Str>, List<Str>) = each(
    (["AB", "AB"], ["AA", "BB"]),
    (["AAB", "AAC"], ["AB", "AC", "AA"]),
    (["FFB", "FF"], ["FB", "FFF"]),
    (["AAB", "AB", "AA"], ["AB", "AB", "AAA"]),
  )

  expect verdict_on_groups(best) == "allowed"
  expect verdict_on_groups(worse) == "groups mix different answers wherever they can"
}

// Returns the verdict on saving these groups. Each letter is a student, and a capital is a visitor.
// `seats` has those at Window, Door and Back. Only a, b and c chose A, and the others chose B.
fn verdict_at_tables(seats: [Str], listed: [(Text, Text)]) -> Text {
  var before = school_at(:first_round)
  for position, name in ["Window", "Door", "Back"] {
    before.tables.put(("physics", "t{position}"), TableName(name))
    for letter in seats[position].chars { before.seats.put(("physics", "{letter}"), "t{position}") }
  }

  var groups = List<Group>()
  for (name, letters) in listed {
    ids = List.filled_by(letters.size, i => "{Char(letters[i])}")
    members = Members(ids.map(id => id.lower_ascii()))
    for id in members {
      before.answers.put(("q", 1, id), Private<Choice>(id, if id < "d" { 0 } else { 1 }))
    }

    groups.push(Group {
      table_name: if name.is_empty() { none } else { some(copy name) },
      visitor_id: members.first_where(id => not ids.has(id)),
      members,
    })
  }

  verdict(before, "tess", db => {
    move_to(edit db, :second_round)
    db.groups.put("q", groups)
  })
}

test "at tables, everyone is grouped in their own pool" {
  (rule, seats) = ("at tables, everyone is grouped in their own pool", ["ab", "de", "h"])
  expect verdict_at_tables(seats, [("Window", "abH"), ("Door", "de")]) == "allowed"
  expect verdict_at_tables(seats, [("Window", "ab"), ("Door", "de"), ("", "hi")]) == "allowed"
  expect verdict_at_tables(seats, [("", "adh"), ("", "be")]) == "allowed"
  expect verdict_at_tables(["abc", "de", ""], [("Window", "abc"), ("Door", "deI")]) == "allowed"
  wrong: List<(Text, Text)> = each(
    [("Window", "ad"), ("Door", "be")],
    [("Door", "ab"), ("Window", "de")],
    [("Window", "ab"), ("", "de")],
    [("Window", "ab"), ("Door", "deH")],
    [("Window", "abh"), ("Door", "de")],
    [("Window", "aB"), ("Door", "de")],
    [("Window", "abH"), ("Door", "deI")],
    [("Window", "ab"), ("Door", "de"), ("Back", "hi")],
    [("", "aD"), ("", "be")],
  )

  expect verdict_at_tables(seats, wrong) == rule
}

test "at tables, each pool is mixed as well as it can be" {
  seats = ["fg", "abde", ""]
  expect verdict_at_tables(seats, [("Window", "fg"), ("Door", "ad"), ("Door", "be")]) == "allowed"
  expect verdict_at_tables(seats, [("Window", "fg"), ("Door", "ab"), ("Door", "de")])
    == "groups mix different answers wherever they can"
}

test "groups never change" {
  var before = school_at(each(:second_round, :closed))
  group = Group { members: ["ann", "bo"], table_name: "Window" }
  before.groups.put("q", [group])
  changed = each(
    Group { ..group, members: ["ann", "cy"] },
    Group { ..group, table_name: "Front" },
    Group { ..group, visitor_id: "bo" },
  )

  expect verdict(before, "tess", db => db.groups.put("q", [changed])) == "groups never change"
  expect verdict(before, "tess", db => db.groups.remove("q")) == "groups never change"
}

fn write(edit db: State, author_id: Str, group_number: Int) {
  db.messages.put(("q", group_number, 0), Message { author_id, text: "Why?" })
}

test "only a group's members write to it, during the second round" {
  rule = "only a group's members write to it, during the second round"
  var before = school_at(:second_round)
  before.groups.put("q", groups_of([["ann", "bo"], ["cy", "di"]]))
  expect verdict(before, "ann", db => write(edit db, "ann", 1)) == "allowed"
  expect verdict(before, "ann", db => write(edit db, "ann", each(0, 2, 3))) == rule
  expect verdict(before, "ann", db => write(edit db, "bo", 1)) == rule

  write(edit before, "bo", 1)
  expect verdict(before, "ann", db => write(edit db, "ann", 1)) == rule
  move_to(edit before, :closed)
  expect verdict(before, "cy", db => write(edit db, "cy", 2)) == rule
}

test "what's deleted leaves nothing behind" {
  rule = "what's deleted leaves nothing behind"
  expect verdict(school(), "tess", db => db.classes.remove("physics")) == rule
  expect verdict(school_at(:draft), "tess", db => db.questions.remove("q")) == rule

  var furnished = State {}
  furnished.classes.insert("physics", physics("tess"))
  furnished.tables.insert(("physics", "t1"), "Window")
  expect verdict(furnished, "tess", db => db.classes.remove("physics")) == rule

  var answered = school_at(:first_round)
  answer(edit answered, "ann", 1)
  answered.keys.remove("q")
  expect verdict(answered, "tess", db => db.questions.remove("q")) == rule
}

fn add_drafts(edit db: State, class_id: Str, count: Int) {
  for _ in 0..count {
    id = "q{db.questions.size()}"
    db.questions.insert(id, Question { ..question_at(:draft), class_id })
    db.keys.insert(id, key_of("tess", [:misled_by("Heavy"), :correct]))
  }
}

fn add_classes(edit db: State, teacher_id: Str, count: Int) {
  for _ in 0..count {
    id = "c{db.classes.size()}"
    db.classes.insert(id, physics(teacher_id, id))
  }
}

test "a teacher's classes are limited" {
  var before = school()
  add_classes(edit before, "tess", 198)
  expect verdict(before, "tess", db => add_classes(edit db, "tess", 1)) == "allowed"
  expect verdict(before, "ann", db => add_classes(edit db, "ann", 2)) == "allowed"
  expect verdict(before, "tess", db => add_classes(edit db, "tess", 2))
    == "You can teach up to 200 classes. Delete one that's over first."
}

test "a class's questions are limited, but one that's already over can still be used" {
  rule = "A class can have up to 1,000 questions. Delete some, or start another class."
  var before = school()
  add_classes(edit before, "tess", 1)
  add_drafts(edit before, "physics", 999)
  before.questions.put("q0", question_at(:closed))
  expect verdict(before, "tess", db => add_drafts(edit db, "physics", 1)) == "allowed"
  expect verdict(before, "tess", db => add_drafts(edit db, "physics", 2)) == rule

  add_drafts(edit before, "physics", 5)
  expect verdict(before, "tess", db => db.questions.put("q1", question_at(:first_round)))
    == "allowed"
  expect verdict(before, "tess", db => add_drafts(edit db, "c1", 1)) == "allowed"
  expect verdict(before, "tess", db => add_drafts(edit db, "physics", 1)) == rule
}

test "a teacher's questions are limited" {
  var before = school()
  add_classes(edit before, "tess", 10)
  for number in 1..=10 { add_drafts(edit before, "c{number}", 999) }
  expect verdict(before, "tess", db => add_drafts(edit db, "physics", 10)) == "allowed"
  expect verdict(before, "tess", db => add_drafts(edit db, "physics", 11))
    == "Your classes can have up to 10,000 questions in all. Delete a class that's over first."
}
