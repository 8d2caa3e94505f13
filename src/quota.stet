// How much one teacher may keep. Anyone can be a teacher, one small request copies a whole class,
// and every other save waits meanwhile. Whoever is already over a limit can still use what they
// have.
import server/saved_state { Tx }
import ./state { State }

const most_classes = 200
const most_tables_in_a_class = 100
const most_questions_in_a_class = 1_000
const most_questions_in_all = 10_000

// Only its teacher adds to a class, so this looks just at the classes of whoever made the change.
pub fn guard(before: State, after: State, edit tx: Tx) {
  tx.guard_rule(
    "a class's tables are limited",
    after.tables.all_changes(before.tables, (key, old_name, _) => {
      old_name is not none or after.tables.count_under(key.0) <= most_tables_in_a_class
    }),
    message: "A class can have up to 100 tables. Delete one first.",
  )

  has_more_classes = after.classes.size() > before.classes.size()
  has_more_questions = after.questions.size() > before.questions.size()
  if not has_more_classes and not has_more_questions { return }

  taught = after.classes.all_with_key(it => it.teacher, tx.user_id).keys()
  tx.guard_rule(
    "a teacher's classes are limited",
    not has_more_classes or taught.size <= most_classes,
    message: "You can teach up to 200 classes. Delete one that's over first.",
  )

  tx.guard_rule(
    "a class's questions are limited",
    taught.all(
      id => questions_in(after, id) <= max(questions_in(before, id), most_questions_in_a_class)
    ),
    message: "A class can have up to 1,000 questions. Delete some, or start another class.",
  )

  tx.guard_rule(
    "a teacher's questions are limited",
    not has_more_questions or taught.sum(id => questions_in(after, id)) <= most_questions_in_all,
    message: "Your classes can have up to 10,000 questions in all. Delete a class that's over first.",
  )
}

fn questions_in(db: State, class_id: Str) -> Int {
  db.questions.all_by(it => it.asked).under(class_id).count()
    + db.questions.all_by(it => it.drafts).under(class_id).count()
}
