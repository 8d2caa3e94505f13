// What each rule in `State.rules` means. Each function compares the State before a change with the
// State after it. The mutations don't call these, so that one slip can't be in both places.
import server/private_rows
import ../share/terms { Choice, Round, Stage }
import ./grouping { Answer }
import ./mixing
import ./question { AnswerKey, Group, Question }
import ./roles { Role }
import ./state { State }

fn teaches(db: State, user_id: Str, class_id: Str) -> Bool {
  db.classes.get(class_id)?.teacher_id == user_id
}

// This is about accounts' names, and not the ones that students go by in a class.
pub fn only_staff_name_others(before: State, after: State, user_id: Str, rank: Int) -> Bool {
  after.names.all_changes(before.names, (member_id, _, _) => member_id == user_id)
    or rank >= Role.staff.rank()
}

pub fn only_teachers_change_classes(before: State, after: State, user_id: Str) -> Bool {
  after.classes.all_changes(before.classes, (_, old_class, new_class) => {
    (old_class is none or old_class?.teacher_id == user_id)
      and (new_class is none or new_class?.teacher_id == user_id)
  })
}

pub fn students_join_by_themselves(before: State, after: State, user_id: Str) -> Bool {
  after.students.all_changes(before.students, (key, old_row, _) => {
    (class_id, student_id) = key
    is_teacher = teaches(before, user_id, class_id)
    if old_row is none { student_id == user_id and not is_teacher } else { is_teacher }
  })
}

pub fn students_have_names(before: State, after: State) -> Bool {
  after.students.all_changes(before.students, (key, _, new_row) => {
    after.student_names.has(key) == (new_row is not none)
  })
    and after.student_names.all_changes(before.student_names, (key, _, new_name) => {
      after.students.has(key) == (new_name is not none)
    })
}

pub fn only_teachers_rename_students(before: State, after: State, user_id: Str) -> Bool {
  after.student_names.all_changes(before.student_names, (key, old_name, _) => {
    old_name is none or teaches(before, user_id, key.0)
  })
}

pub fn only_teachers_change_tables(before: State, after: State, user_id: Str) -> Bool {
  after.tables.all_changes(before.tables, (key, _, _) => teaches(before, user_id, key.0))
}

pub fn students_or_teachers_change_seats(before: State, after: State, user_id: Str) -> Bool {
  after.seats.all_changes(before.seats, (key, _, _) => {
    (class_id, student_id) = key
    student_id == user_id or teaches(before, user_id, class_id)
  })
}

// It can be broken by saving a seat, by removing a student, or by deleting a table.
pub fn students_sit_at_tables(before: State, after: State) -> Bool {
  after.seats.all_changes(before.seats, (key, _, _) => is_seat_sound(after, key.0, key.1))
    and after.students.all_changes(
      before.students,
      (key, _, _) => is_seat_sound(after, key.0, key.1),
    )
    and after.tables.all_changes(before.tables, (key, _, name) => {
      name is not none or not after.seats.all().under(key.0).values().has(key.1)
    })
}

fn is_seat_sound(db: State, class_id: Str, student_id: Str) -> Bool {
  table_id = db.seats.get((class_id, student_id)) else return true
  is_enrolled(db, student_id, class_id) and db.tables.has((class_id, table_id))
}

pub fn only_teachers_change_questions(before: State, after: State, user_id: Str) -> Bool {
  after.questions.all_old_rows(before.questions, it => teaches(before, user_id, it.class_id))
    and after.questions.all_new_values(
      before.questions,
      it => it.class_id,
      id => teaches(after, user_id, id),
    )
}

// It can be broken by saving a key, or by saving a question.
pub fn keys_fit_their_questions(before: State, after: State, user_id: Str) -> Bool {
  keys_fit = after.keys.all_changes(before.keys, (id, old_row, new_row) => {
    new_key = new_row?.read(private_rows.read_as(user_id))
    old_key = old_row?.read(private_rows.read_as(user_id))
    key_fits(before, after, user_id, id, old_key, new_key)
  })

  keys_fit and after.questions.all_changes(before.questions, (id, _, new_row) => {
    stored = after.keys.get(id) else return new_row is none
    stored.read(private_rows.read_as(user_id))?.meanings.size == new_row?.options.size
  })
}

// This is about one key that has changed. A key that isn't the user's own is passed as none.
fn key_fits(
  before: State,
  after: State,
  user_id: Str,
  id: Str,
  old_key: AnswerKey?,
  new_key: AnswerKey?,
) -> Bool {
  question = after.questions.get(id) else return not after.keys.has(id)
  key = new_key else return false
  is_draft = (before.questions.get(id)?.stage else :draft) is :draft
  teaches(after, user_id, question.class_id)
    and key.meanings.size == question.options.size
    and (is_draft or old_key?.correct_option() == key.correct_option())
}

table may_follow(old_stage: Stage, new_stage: Stage) -> Bool {
  :draft        | :draft or :first_round => true
  :first_round  | :second_round          => true
  :second_round | :closed                => true
  _             | _                      => false
}

pub fn questions_move_in_order(before: State, after: State) -> Bool {
  after.questions.all_changes(before.questions, (_, old_row, new_row) => {
    question = new_row else return true
    first_stage = if question.earlier_id is none { Stage.draft } else { Stage.first_round }
    saved = old_row else return question.stage == first_stage
    may_follow(saved.stage, question.stage)
      and (saved.stage is :draft or question == Question { ..saved, stage: question.stage })
  })
}

// No question that's already there becomes a repeat, or the repeat of another.
pub fn repeats_copy_closed_questions(before: State, after: State) -> Bool {
  after.questions.all_changes(before.questions, (_, old_row, new_row) => {
    repeat = new_row else return true
    if old_row is some(saved) {
      return repeat.earlier_id is none or repeat.earlier_id == saved.earlier_id
    }

    earlier_id = repeat.earlier_id else return true
    earlier = before.questions.get(earlier_id) else return false
    earlier.stage is :closed
      and earlier.class_id == repeat.class_id
      and earlier.prompt == repeat.prompt
      and earlier.options == repeat.options
  })
}

fn is_enrolled(db: State, student_id: Str, class_id: Str) -> Bool {
  db.students.get((class_id, student_id)) is some(:enrolled)
}

pub fn students_answer_in_time(before: State, after: State, user_id: Str) -> Bool {
  after.answers.all_changes(before.answers, (key, _, new_row) => {
    (question_id, round, student_id) = key
    question = after.questions.get(question_id) else return new_row is none
    is_open = (round, question.stage) is (1, :first_round) | (2, :second_round)
    is_student = is_enrolled(after, student_id, question.class_id)
    match new_row {
      some(answer) => is_open and is_student and student_id == user_id and answer.owner == user_id
      none => question.stage is :first_round and not is_student
    }
  })
}

// They're saved as the first round closes, and stay for as long as their question does.
pub fn groups_are_fixed(before: State, after: State) -> Bool {
  after.groups.all_changes(before.groups, (id, _, new_row) => {
    if not after.questions.has(id) { return new_row is none }
    before.questions.get(id)?.stage == :first_round
      and after.questions.get(id)?.stage == :second_round
  })
}

// A Group's type already keeps it to two or three.
pub fn groups_cover_the_answers(before: State, after: State) -> Bool {
  after.questions.all_changes(before.questions, (id, _, question) => {
    if question?.stage != :second_round { return true }
    groups = after.groups.get(id) else return false
    answered = after.answers.all().under((copy id, 1)).keys().map(key => copy key.2)
    grouped = groups.flat_map(group => copy group.members)
    if answered.size == 1 { grouped.is_empty() } else { grouped.sorted() == answered.sorted() }
  })
}

// If no group has a table then they're all of one pool, which the whole room always may be.
pub fn groups_keep_to_their_pools(before: State, after: State) -> Bool {
  after.groups.all_changes(before.groups, (id, _, new_row) => {
    groups = new_row else return true
    class_id = after.questions.get(id)?.class_id else return false
    groups.all(it => it.table_name is none and it.visitor_id is none)
      or are_at_tables(after, class_id, groups)
  })
}

fn are_at_tables(db: State, class_id: Str, groups: [Group]) -> Bool {
  everyone = groups.flat_map(group => copy group.members)
  var sitters = Map.of(db.tables.all().under(class_id).values(), it => (Text(it), List<Text>()))
  for id in everyone {
    table_id = db.seats.get((class_id, id)) else continue
    name = db.tables.get((class_id, table_id)) else return false
    sitters.get_or_insert(name, []).push(id)
  }

  sitters.retain((_, ids) => ids.size >= 2)
  var own_table = Map<Text, Text>()
  for name, ids in sitters {
    for id in ids { own_table[id] = name }
  }

  fewest = sitters.values().map(ids => ids.size).min()
  smallest = sitters.keys().first_where(name => sitters.get(name)?.size == fewest)
  host: Text? = if everyone.size - own_table.size == 1 { smallest } else { none }
  groups.all(group => {
    visitor = group.members.first_where(id => host is not none and not own_table.has(id))
    group.visitor_id == visitor and group.members.all(id => {
      if own_table.has(id) {
        group.table_name == own_table.get(id)
      } else {
        group.table_name == host
      }
    })
  })
}

pub fn groups_are_mixed(before: State, after: State) -> Bool {
  after.groups.all_changes(before.groups, (id, _, new_row) => {
    is_each_pool_best(new_row else [], student_id => {
      stored = try after.answers.get((id, Round.first.number, student_id))
      stored.read(private_rows.read_as(student_id))
    })
  })
}

// `first_choice` gives a student's answer in this question's first round. The groups that have the
// same table, or none, are a pool.
pub fn is_each_pool_best(groups: [Group], first_choice: fn(Str) -> Choice?) -> Bool {
  var pools = Map<Text?, List<List<Answer>>>()
  for group in groups {
    answers =
      group.members.filter_map(id => Answer { student_id: id, choice: try first_choice(id) })
    if answers.size < group.members.size { return false }
    pools.get_or_insert(group.table_name, []).push(answers)
  }

  pools.all((_, pool) => mixing.is_best(pool))
}

pub fn members_write_messages(before: State, after: State, user_id: Str) -> Bool {
  after.messages.all_changes(before.messages, (key, old_row, new_row) => {
    (question_id, group_number, _) = key
    question = after.questions.get(question_id) else return new_row is none
    groups = after.groups.get(question_id) else return false
    old_row is none
      and new_row?.author_id == user_id
      and question.stage is :second_round
      and 1 <= group_number <= groups.size
      and groups[group_number - 1].members.has(user_id)
  })
}

pub fn nothing_is_left_behind(before: State, after: State) -> Bool {
  questions_are_cleared = after.questions.all_changes(before.questions, (id, _, question) => {
    rows_left = after.answers.count_under(id) + after.messages.count_under(id)
    question is not none or (rows_left == 0 and not after.keys.has(id) and not after.groups.has(id))
  })

  questions_are_cleared and after.classes.all_changes(before.classes, (id, _, class) => {
    rows_left = after.students.count_under(id) + after.tables.count_under(id)
    class is not none or (rows_left == 0 and after.question_ids(id).is_empty())
  })
}
