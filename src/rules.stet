// What each rule in `State.rules` means. Each function compares the State before a change with the
// State after it. The mutations don't call these, so that one slip can't be in both places.
import ./state { State }

fn teaches(db: State, user_id: Str, class_id: Str) -> Bool {
  db.classes.get(class_id)?.teacher_id == user_id
}

pub fn only_teachers_change_classes(before: State, after: State, user_id: Str) -> Bool {
  after.classes.all_changes(before.classes, (_, old_class, new_class) => {
    (old_class is none or old_class?.teacher_id == user_id)
      and (new_class is none or new_class?.teacher_id == user_id)
  })
}

pub fn students_join_by_themselves(before: State, after: State, user_id: Str) -> Bool {
  after.students.all_changes(before.students, (key, old_row, _) => {
    (class_id, student_id) = key
    is_teacher = teaches(before, user_id, class_id)
    if old_row is none { student_id == user_id and not is_teacher } else { is_teacher }
  })
}
