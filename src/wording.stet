// A question as its teacher writes it, and the checks that turn that into what's saved.
import calls
import unicode
import ../share/terms { fewest_options, letter, most_options }
import ./question {
  AnswerKey, Explanation, Meaning, Misunderstanding, OptionText, Prompt, Question,
}

// The correct option's `misunderstanding` is ignored.
pub data Option { text: OptionText, is_correct: Bool = false, misunderstanding: Text = "" }

pub data Wording { prompt: Prompt, options: List<Option>, explanation: Explanation = "" }

pub fn Wording.of(question: Question, key: AnswerKey) -> Wording {
  options = List.filled_by(question.options.size, i => Option {
    text: question.options[i],
    is_correct: key.meanings[i] is :correct,
    misunderstanding: key.meanings[i].misunderstanding() else "",
  })

  Wording { prompt: question.prompt, options, explanation: key.explanation }
}

// Fails with what the teacher has to mend, if anything.
pub fn Wording.to_rows(
  self,
  class_id: Str,
  number: Int,
  edit spellings: Spellings,
) -> (Question, AnswerKey) {
  options = @options.map(option => copy option.text)
  if not (fewest_options <= options.size <= most_options) {
    fail calls.invalid("A question needs from {fewest_options} to {most_options} options.")
  }

  for i, text in options {
    if options[..i].find_where(other => other.trim() == text.trim()) is some(earlier) {
      fail calls.invalid("This is the same as option {letter(earlier)}.", field: "options.{i}.text")
    }
  }

  meanings = @meanings(edit spellings)
  if meanings.count(meaning => meaning is :correct) != 1 { fail needs_one_correct() }
  (
    Question { class_id, prompt: @prompt, options, number },
    AnswerKey { meanings, explanation: @explanation },
  )
}

fn needs_one_correct() -> calls.CallError { calls.invalid("Mark one option as correct.") }

fn Wording.meanings(self, edit spellings: Spellings) -> List<Meaning> {
  if not @options.any(option => option.is_correct) { fail needs_one_correct() }

  var meanings = List<Meaning>()
  for i, option in @options {
    if option.is_correct {
      meanings.push(:correct)
      continue
    }

    name = Misunderstanding.of(spellings.settle(option.misunderstanding)) else fail calls.invalid(
      "Name the misunderstanding behind this option, in up to 120 characters.",
      field: "options.{i}.misunderstanding",
    )

    meanings.push(:misled_by(name))
  }

  meanings
}

// A misunderstanding is followed from question to question by its name, so a stray capital or space
// mustn't start a second one.
pub type Spellings { by_key: Map<Text, Text> }

// `known` is a class's misunderstandings.
pub fn Spellings.of(known: [Text]) -> Spellings {
  Spellings { by_key: Map.of(known, name => (unicode.name_key(name), copy name)) }
}

// Returns the name as it was first spelled, which is as it's typed here if it's new.
pub fn Spellings.settle(edit self, typed: Str) -> Text {
  @by_key.get_or_insert(unicode.name_key(typed), Text(unicode.trim(typed)))
}

test "a name keeps its first spelling" {
  var spellings = Spellings.of(["Air", "Heavy is faster"])
  expect spellings.settle(" heavy IS faster") == "Heavy is faster"
  expect spellings.settle(" No air ") == "No air"
  expect spellings.settle("NO AIR") == "No air"
}
