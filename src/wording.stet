// A question as its teacher writes it, and the checks that turn that into what's saved.
import calls
import unicode
import ../share/terms { fewest_options, letter, most_options }
import ./question {
  AnswerKey, Explanation, Meaning, Misunderstanding, OptionText, Prompt, Question,
}

// The correct option's `misunderstanding` is ignored.
pub data Option { text: OptionText, is_correct: Bool = false, misunderstanding: Text = "" }

pub data Wording { prompt: Prompt, options: List<Option>, explanation: Explanation = "" }

pub fn Wording.of(question: Question, key: AnswerKey) -> Wording {
  options = List.filled_by(question.options.size, i => Option {
    text: question.options[i],
    is_correct: key.meanings[i] is :correct,
    misunderstanding: key.meanings[i].misunderstanding() else "",
  })

  Wording { prompt: question.prompt, options, explanation: key.explanation }
}

// Fails with what the teacher has to mend, if anything. `known` is the class's misunderstandings.
pub fn Wording.to_rows(self, class_id: Str, number: Int, known: [Text]) -> (Question, AnswerKey) {
  options = @options.map(option => copy option.text)
  if not (fewest_options <= options.size <= most_options) {
    fail calls.invalid("A question needs from {fewest_options} to {most_options} options.")
  }

  for i, text in options {
    if options[..i].find_where(other => other.trim() == text.trim()) is some(earlier) {
      fail calls.invalid("This is the same as option {letter(earlier)}.", field: "options.{i}.text")
    }
  }

  meanings = @meanings(known)
  if meanings.count(meaning => meaning is :correct) != 1 { fail needs_one_correct() }
  (
    Question { class_id, prompt: @prompt, options, number },
    AnswerKey { meanings, explanation: @explanation },
  )
}

fn needs_one_correct() -> calls.CallError { calls.invalid("Mark one option as correct.") }

fn Wording.meanings(self, known: [Text]) -> List<Meaning> {
  if not @options.any(option => option.is_correct) { fail needs_one_correct() }

  var meanings = List<Meaning>(), names: List<Text> = copy known
  for i, option in @options {
    if option.is_correct {
      meanings.push(:correct)
      continue
    }

    name = Misunderstanding.of(usual_spelling(option.misunderstanding, names))
      else fail calls.invalid(
        "Name the misunderstanding behind this option, in up to 120 characters.",
        field: "options.{i}.misunderstanding",
      )

    names.push(name)
    meanings.push(:misled_by(name))
  }

  meanings
}

// A misunderstanding is followed from question to question by its name, so a stray capital or space
// mustn't start a second one.
pub fn usual_spelling(typed: Str, known: [Text]) -> Text {
  wanted = unicode.name_key(typed)
  known.first_where(name => unicode.name_key(name) == wanted) else Text(unicode.trim(typed))
}

expect usual_spelling(" heavy IS faster", ["Air", "Heavy is faster"]) == "Heavy is faster"
expect usual_spelling(" No air ", ["Air"]) == "No air"
