// Writing questions, before they're asked.
import calls { Edit }
import server/backend { Tx, User }
import server/private_rows { Private }
import ./access
import ./question { Question }
import ./state { State }
import ./wording { Spellings, Wording }

pub data Draft { key id: Text, prompt: Text, misunderstandings: List<Text> }

// In the order that the teacher means to ask them.
export query list(user: User, db: State, class_id: Text) -> List<Draft> {
  access.drafts(db, user, class_id).map((id, draft) => Draft {
    id,
    prompt: draft.prompt,
    misunderstandings: Set.of(access.own_key(db, user, id).misunderstandings()).keys(),
  })
}

export query wording_of(user: User, db: State, id: Text) -> Wording {
  Wording.of(unasked(db, user, id), access.own_key(db, user, id))
}

// The names that the class's questions already use, for the editor to offer.
export query misunderstandings(user: User, db: State, class_id: Text) -> List<Text> {
  access.known_misunderstandings(db, user, class_id)
}

// Returns the new draft's id.
export mutation add(
  user: User,
  edit db: State,
  edit tx: Tx,
  class_id: Text,
  wording: Wording,
) -> Text {
  append(edit db, edit tx, user, class_id, wording)
}

export mutation update(user: User, edit db: State, id: Text, change: Edit<Wording>) -> Wording {
  saved = unasked(db, user, id)
  typed = change.over(Wording.of(saved, access.own_key(db, user, id)))
  var spellings = Spellings.of(access.known_misunderstandings(db, user, saved.class_id, except: id))
  (draft, key) = typed.to_rows(saved.class_id, saved.number, edit spellings)
  db.questions.put(id, draft)
  db.keys.put(id, Private(user.id, key))
  Wording.of(draft, key)
}

// Adds a draft after the class's others, and returns its id.
pub fn append(edit db: State, edit tx: Tx, user: User, class_id: Str, wording: Wording) -> Text {
  var tail = Tail.of(db, user, class_id)
  tail.append(edit db, edit tx, user, wording)
}

pub fn append_all(edit db: State, edit tx: Tx, user: User, class_id: Str, wordings: [Wording]) {
  var tail = Tail.of(db, user, class_id)
  spec earlier = db.questions
  for wording in wordings {
    invariant tail.class_id == class_id

    // The questions that were there are left alone.
    invariant every id: Text {
      earlier.row(id) is none or identical(db.questions.row(id), earlier.row(id))
    }

    _ = tail.append(edit db, edit tx, user, wording)
  }
}

// The end of a class's drafts. Finding it reads every question, so a batch does that only once.
data Tail { class_id: Text, last_number: Int, spellings: Spellings }

fn Tail.of(db: State, user: User, class_id: Str) -> Tail {
  Tail {
    class_id,
    last_number: access.drafts(db, user, class_id).values().last()?.number else 0,
    spellings: Spellings.of(access.known_misunderstandings(db, user, class_id)),
  }
}

fn Tail.append(edit self, edit db: State, edit tx: Tx, user: User, wording: Wording) -> Text {
  @last_number += 1
  (draft, key) = wording.to_rows(@class_id, @last_number, edit @spellings)
  id = tx.new_id()
  db.questions.insert(id, draft)
  db.keys.insert(id, Private(user.id, key))
  id
}

pub fn unasked(db: State, user: User, id: Str) -> Question {
  saved = access.own_question(db, user, id)
  if saved.stage is not :draft {
    fail calls.invalid("This question has been asked, so it can't be changed.")
  }

  saved
}
