// Who may see and do what. Queries and mutations get their rows from these functions, and don't
// test the user themselves.
import server/backend { User }
import ./state { Class, State }

// The classes that the user teaches, by id.
pub fn taught_classes(db: State, user: User) -> Map<Text, Class> {
  db.classes.all_with_key(it => it.teacher, user.id).to_map()
}
