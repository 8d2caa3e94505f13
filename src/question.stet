// A question as it's saved. What gives away its answer is in a row of its own, the AnswerKey.
import server/store
import ../share/terms { Choice, Stage, fewest_options, most_options }

// A form shows the message that follows each `where`.
pub type Prompt = Text
  where not it.is_blank() and it.char_count() <= 1_000,
    "Write the question, in up to 1,000 characters."

pub type OptionText = Text
  where not it.is_blank() and it.char_count() <= 200, "Write the option, in up to 200 characters."

pub type Misunderstanding = Text
  where not it.is_blank() and it.char_count() <= 120,
    "Name the misunderstanding, in up to 120 characters."

pub type Explanation = Text where it.char_count() <= 2_000, "Keep it to 2,000 characters."

// A draft's `number` is its place among the class's drafts. Asking it gives it the class's next
// question number, which students see. A repeat has the `earlier_id` of the question that it asks
// again, which may since have been deleted.
pub data Question {
  class_id: Text,
  prompt: Prompt,
  options: List<OptionText>,
  stage: Stage = :draft,
  number: Int,
  earlier_id: Text? = none,
} where fewest_options <= options.size <= most_options

// `drafts` and `asked` are by class and number, and `open` is by class.
pub data QuestionIndexes {
  drafts: store.Index<(Text, Int)>,
  asked: store.Index<(Text, Int)>,
  open: store.Index<Text>,
}

pub QuestionIndexes is store.Indexes<Text, Question> {
  fn add_keys(edit self, _id: Text, question: Question) {
    if question.stage is :draft {
      @drafts.add((question.class_id, question.number))
    } else {
      @asked.add((question.class_id, question.number))
    }

    // The store therefore refuses a class's second open question.
    if question.stage.is_open() { @open.add_unique(question.class_id) }
  }
}

// What choosing an option says about a student.
pub type Meaning = correct | misled_by(Misunderstanding)

pub fn Meaning.misunderstanding(self) -> Text? {
  if self is :misled_by(name) { name } else { none }
}

// It has a meaning for each option, in order.
pub data AnswerKey { meanings: List<Meaning>, explanation: Explanation }
  where meanings.count(meaning => meaning is :correct) == 1

pub fn AnswerKey.correct_option(self) -> Int {
  @meanings.find(:correct) else panic("a key has one correct option")
}

pub fn AnswerKey.misunderstandings(self) -> List<Text> {
  claim every meaning in @meanings {
    if meaning is :misled_by(name) { result.has(name) }
  }

  @meanings.filter_map(meaning => meaning.misunderstanding())
}

// The ids of students who discuss a question together.
pub type Members = List<Text> where 2 <= it.size <= 3

// `table_name` is as it was when the group was made. `visitor_id` is the member, if any, who wasn't
// sitting at that table then.
pub data Group { members: Members, table_name: Text? = none, visitor_id: Text? = none }

pub Group is store.Row {
  version = 2
  fn upgrade(take members: Members) -> Group { Group { members } }
}

// What one student answered in each round.
pub data Response { student_id: Text, first: Choice? = none, second: Choice? = none }

pub type MessageText = Text
  where not it.is_blank() and it.char_count() <= 500, "Write a message of up to 500 characters."

pub data Message { author_id: Text, text: MessageText }
