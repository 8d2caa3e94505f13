// What each rule in `State.rules` means. Each function compares the State before a change with the
// State after it. The mutations don't call these, so that one slip can't be in both places.
import ./state { State }

pub fn only_teachers_change_classes(before: State, after: State, user_id: Str) -> Bool {
  after.classes.all_changes(before.classes, (_, old_class, new_class) => {
    (old_class is none or old_class?.teacher_id == user_id)
      and (new_class is none or new_class?.teacher_id == user_id)
  })
}
