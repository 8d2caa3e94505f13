// What each rule in `State.rules` means. Each function compares the State before a change with the
// State after it. The mutations don't call these, so that one slip can't be in both places.
import ./question { AnswerKey }
import ./state { State }

fn teaches(db: State, user_id: Str, class_id: Str) -> Bool {
  db.classes.get(class_id)?.teacher_id == user_id
}

pub fn only_teachers_change_classes(before: State, after: State, user_id: Str) -> Bool {
  after.classes.all_changes(before.classes, (_, old_class, new_class) => {
    (old_class is none or old_class?.teacher_id == user_id)
      and (new_class is none or new_class?.teacher_id == user_id)
  })
}

pub fn students_join_by_themselves(before: State, after: State, user_id: Str) -> Bool {
  after.students.all_changes(before.students, (key, old_row, _) => {
    (class_id, student_id) = key
    is_teacher = teaches(before, user_id, class_id)
    if old_row is none { student_id == user_id and not is_teacher } else { is_teacher }
  })
}

pub fn only_teachers_change_questions(before: State, after: State, user_id: Str) -> Bool {
  after.questions.all_old_rows(before.questions, it => teaches(before, user_id, it.class_id))
    and after.questions.all_new_values(
      before.questions,
      it => it.class_id,
      id => teaches(after, user_id, id),
    )
}

// This is about one key that has changed. A key that isn't the user's own is passed as none.
pub fn key_fits(
  before: State,
  after: State,
  user_id: Str,
  id: Str,
  old_key: AnswerKey?,
  new_key: AnswerKey?,
) -> Bool {
  question = after.questions.get(id) else return not after.keys.has(id)
  key = new_key else return false
  is_draft = (before.questions.get(id)?.stage else :draft) is :draft
  teaches(after, user_id, question.class_id)
    and key.meanings.size == question.options.size
    and (is_draft or old_key?.correct_option() == key.correct_option())
}
