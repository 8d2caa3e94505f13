// The class that most scenes begin with.
import calls { Seen }
import test_tabs { BrowserTab }
import server/scenarios { TestClient }
import ../share/terms { Choice, Round, Way }
import ./account { joined }
import ./answering { Asked }
import ./classes
import ./deleting { QuestionHeading }
import ./drafts
import ./progress
import ./question { Prompt }
import ./roster
import ./rounds
import ./seating
import ./tables { Table, TableName }
import ./wording { Option, Wording }

pub data Lesson { teacher: TestClient, class_id: Text, code: Text }

// Starts the class "Physics".
pub fn Lesson.new(teacher_name: Str = "Tess") -> Lesson {
  teacher = joined(teacher_name)
  class_id = teacher.send(Server.classes.start("Physics"))
  Lesson { code: teacher.send(Server.classes.taught(class_id)).code, teacher, class_id }
}

// Has someone create an account and join the class.
pub fn Lesson.enroll(self, name: Str) -> TestClient {
  student = joined(name)
  _ = student.send(Server.roster.join(@code))
  student
}

pub fn Lesson.enroll_all(self, names: [Str]) -> List<TestClient> {
  names.map(name => @enroll(name))
}

// Like `enroll_all`, but the accounts' names may be the same, or unfit for an email address.
pub fn Lesson.enroll_namesakes(self, account_names: [Str]) -> List<TestClient> {
  account_names.map(account_name => {
    student = joined("student-{@names().size}", account_name)
    _ = student.send(Server.roster.join(@code))
    student
  })
}

// The teacher's list of students, removed or not, in the order that their accounts were made.
pub fn Lesson.names(self) -> List<Text> {
  @teacher.send(Server.roster.list(@class_id)).map(student => copy student.name)
}

pub fn Lesson.id_of(self, name: Str) -> Text {
  students = @teacher.send(Server.roster.list(@class_id))
  copy (students.first_where(it => it.name == name) else panic("not in the class")).id
}

pub fn Lesson.remove(self, name: Str) {
  @teacher.send(Server.roster.set_removed(@class_id, @id_of(name), true))
}

pub fn Lesson.let_back_in(self, name: Str) {
  @teacher.send(Server.roster.set_removed(@class_id, @id_of(name), false))
}

pub fn Lesson.add_tables(self, names: [Str]) {
  for name in names {
    _ = @teacher.send(Server.tables.add(@class_id, TableName(name)))
  }
}

pub fn Lesson.tables(self) -> List<Table> { @teacher.send(Server.tables.list(@class_id)) }

pub fn Lesson.table(self, name: Str) -> Table {
  @tables().first_where(it => it.name == name) else panic("no such table")
}

pub fn Lesson.delete_table(self, name: Str) {
  @teacher.send(Server.tables.delete(@class_id, Seen.of(@table(name))))
}

pub fn Lesson.seat(self, names: [Str], table_name: Str) {
  table = @table(table_name)
  for name in names {
    @teacher.send(Server.seating.seat(@class_id, @id_of(name), table.id))
  }
}

// Each student is given as "Ann: Window", or as just "Ann" if they have no table.
pub fn Lesson.seats(self) -> List<Text> {
  names = Map.of(@tables(), it => (copy it.id, copy it.name))
  @teacher.send(Server.seating.list(@class_id)).map(it => {
    id = it.table_id else return copy it.name
    name = names.get(id) else panic("no such table")
    "{it.name}: {name}"
  })
}

// B is correct.
pub fn falling() -> Wording {
  Wording {
    prompt: "Which lands first?",
    options: [
      Option { text: "The brick", misunderstanding: "Heavy is faster" },
      Option { text: "Neither", is_correct: true },
      Option { text: "The marble", misunderstanding: "Small is faster" },
    ],
    explanation: "Gravity speeds up every mass alike.",
  }
}

// It has the options and the key of `falling`.
pub fn titled(prompt: Str) -> Wording { Wording { ..falling(), prompt: Prompt(prompt) } }

// Students are asked just what `falling` asks, but A is correct, and the explanation differs.
pub fn with_swapped_key() -> Wording {
  var wording = Wording { ..falling(), explanation: "Bricks are special." }
  (wording.options[0].is_correct, wording.options[1].is_correct) = (true, false)
  wording.options[1].misunderstanding = "Everything is alike"
  wording
}

// Saves a draft, and returns its id.
pub fn Lesson.write(self, wording: Wording) -> Text {
  @teacher.send(Server.drafts.add(@class_id, wording))
}

// Opens a new question's first round, and returns its id.
pub fn Lesson.ask(self, wording: Wording) -> Text {
  id = @write(wording)
  @teacher.send(Server.rounds.ask(id))
  id
}

// Opens a repeat's first round, and returns its id.
pub fn Lesson.ask_again(self, id: Str) -> Text { @teacher.send(Server.rounds.ask_again(id)) }

pub fn Lesson.close_first(self, id: Str, way: Way = :whole_room) {
  @teacher.send(Server.rounds.close_first(id, way))
}

pub fn Lesson.close_second(self, id: Str) { @teacher.send(Server.rounds.close_second(id)) }

// Deletes a question that has been asked.
pub fn Lesson.delete_question(self, id: Text) {
  question = @teacher.send(Server.progress.one(id)).question
  seen = Seen.of(QuestionHeading { id, prompt: question.prompt, stage: question.stage })
  @teacher.send(Server.deleting.delete_question(seen))
}

pub const a: Choice? = 0
pub const b: Choice? = 1
pub const c: Choice? = 2

// Each student gives the answer at their own position, unless that's none.
pub fn answer_all(students: [TestClient], id: Str, round: Round, choices: [Choice?]) {
  for i, student in students {
    if choices[i] is some(choice) { student.send(Server.answering.answer(id, round, choice)) }
  }
}

// Takes a new question through both rounds, and returns its id.
pub fn Lesson.play(
  self,
  wording: Wording,
  students: [TestClient],
  first: [Choice?],
  second: [Choice?],
) -> Text {
  id = @ask(wording)
  @run(id, students, first, second)
  id
}

// Takes a question that has just been asked through both rounds.
pub fn Lesson.run(self, id: Str, students: [TestClient], first: [Choice?], second: [Choice?]) {
  answer_all(students, id, :first, first)
  @close_first(id)
  answer_all(students, id, :second, second)
  @close_second(id)
}

pub fn Lesson.seen_by(self, student: TestClient) -> Asked {
  student.send(Server.answering.latest(@class_id)) else panic("nothing has been asked")
}

// Opens one of the teacher's screens, such as "/students".
pub fn Lesson.teacher_tab(self, path: Str = "") -> BrowserTab {
  @teacher.open_tab("/teach/{@class_id}" + path)
}

// Opens one of a student's screens, such as "/asked/{id}".
pub fn Lesson.student_tab(self, student: TestClient, path: Str = "") -> BrowserTab {
  student.open_tab("/class/{@class_id}" + path)
}

pub fn Lesson.projector_tab(self) -> BrowserTab { @teacher.open_tab("/projector/{@class_id}") }
