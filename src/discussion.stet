// Messages within a group, for students who aren't sitting together. The teacher can read them.
import calls
import server/backend { User }
import ./access
import ./question
import ./state { State }
import ./student_names

pub type MessageText = question.MessageText

pub data Message { key position: Int, author: Text, text: Text, is_mine: Bool }

// This keeps one student from flooding their group, or the server.
const most_messages_each = 50

export query messages(user: User, db: State, id: Text, group_number: Int) -> List<Message> {
  saved = access.messages(db, user, id, group_number)
  class_id = db.questions.get(id)?.class_id else panic("its messages were just found")
  List.filled_by(saved.size, position => Message {
    position,
    author: student_names.name_in(db, class_id, saved[position].author_id),
    text: saved[position].text,
    is_mine: saved[position].author_id == user.id,
  })
}

export mutation send(user: User, edit db: State, id: Text, text: MessageText) {
  match access.question_to_answer(db, user, id).stage {
    :second_round => {}
    :closed => fail calls.invalid("The question has closed, so your message wasn't sent.")
    else => fail calls.invalid("The groups haven't been made yet.")
  }

  (group_number, _) =
    access.own_group(db, user, id) else fail calls.invalid("You aren't in a group.")
  earlier = access.messages(db, user, id, group_number)
  if earlier.count(message => message.author_id == user.id) >= most_messages_each {
    fail calls.invalid("You can send up to {most_messages_each} messages about one question.")
  }

  db.messages.insert((id, group_number, earlier.size), question.Message {
    author_id: user.id,
    text,
  })
}
