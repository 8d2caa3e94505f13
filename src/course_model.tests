// A slow, plain account of one class's course, written from SPEC.md and NOTES.md. It calls none of
// the server's reckoning, so that one slip can't be in both. course.tests compares the two.
import ../share/terms { Choice, Stage, Way }
import ./grouping { best_possible }

// A student is known by their position here.
pub const students: List<Text> = ["ann", "bo", "cy", "di", "ed"]

// Students who are grouped among themselves. `visitor` came to the table from elsewhere.
pub data Pool { table: Text?, members: List<Int>, visitor: Int? = none }

pub data Table { id: Text, name: Text, sitters: List<Int> = [] }

// `names` is by option, in lower case, and is none for the correct one. `first` and `second` are by
// student. `repeats` is the id of the question that was asked again to make this one.
pub data Entry {
  id: Text,
  prompt: Text,
  names: List<Text?>,
  stage: Stage = :draft,
  number: Int = 0,
  first: List<Choice?> = List.filled(students.size, none),
  second: List<Choice?> = List.filled(students.size, none),
  pools: List<Pool> = [],
  repeats: Text? = none,
}

// `goes_by` is by student.
pub data Model {
  entries: List<Entry> = [],
  removed: Set<Int> = Set(),
  goes_by: List<Text> = [],
  tables: List<Table> = [],
}

pub fn are_alike(one: Str, other: Str) -> Bool {
  one.lower_ascii().words().list() == other.lower_ascii().words().list()
}

// The next student joins.
pub fn Model.join(edit self, account_name: Str) {
  choices = [Text(account_name)] + List.filled_by(students.size, i => "{account_name} ({i + 2})")
  free = choices.filter(name => not @goes_by.any(taken => are_alike(name, taken)))
  @goes_by.push(free[0])
}

// Returns false if it's refused.
pub fn Model.rename(edit self, student: Int, name: Str) -> Bool {
  for other, taken in @goes_by {
    if other != student and are_alike(name, taken) { return false }
  }

  @goes_by[student] = name
  true
}

pub fn Model.name_of(self, id: Str) -> Text {
  @goes_by[students.find(id) else panic("no such student")]
}

pub fn Model.seat(edit self, student: Int, table_id: Text?) {
  for edit table in @tables {
    table.sitters.retain(it => it != student)
    if table.id == table_id { table.sitters.push(student) }
  }
}

pub fn Model.table_of(self, student: Int) -> Text? {
  @tables.first_where(table => table.sitters.has(student))?.id
}

// The pools that there would be if the first round closed now, in order.
pub fn Model.pools(self, entry: Entry, way: Way) -> List<Pool> {
  answered = List.filled_by(students.size, it => Int(it)).filter(it => entry.first[it] is not none)
  var pools = List<Pool>()
  for table in @tables {
    members = answered.filter(it => table.sitters.has(it))
    if way is :at_tables and members.size >= 2 { pools.push(Pool { table: table.name, members }) }
  }

  rest = answered.filter(it => not pools.any(pool => pool.members.has(it)))
  if rest.size >= 2 { pools.push(Pool { table: none, members: rest }) }
  if rest.size == 1 and not pools.is_empty() {
    at = pools.find_where(pool => pools.all(other => pool.members.size <= other.members.size))
    edit smallest = pools[at else panic("one is smallest")]
    (smallest.members, smallest.visitor) = ((smallest.members + rest).sorted(), rest[0])
  }

  pools
}

// The most students that any grouping of these pools gives someone to disagree with.
pub fn Entry.most_challenged(self, pools: [Pool]) -> Int {
  pools.sum(pool => {
    best_possible(pool.members.filter_map(it => @first[it])) else panic("a pool has two or more")
  })
}

pub fn Model.asked(self) -> List<Entry> {
  @entries.filter(it => it.stage is not :draft).sorted_by(it => it.number)
}

pub fn Model.closed(self) -> List<Entry> { @asked().filter(it => it.stage is :closed) }

pub fn Model.names(self) -> List<Text> {
  Set.of(@entries.flat_map(it => it.names.filter_map(name => copy name))).keys().sorted()
}

pub fn Model.awaited(self, entry: Entry) -> List<Text> {
  if not entry.stage.is_open() { return [] }
  var found = List<Text>()
  for student, answer in if entry.stage is :first_round { entry.first } else { entry.second } {
    if answer is none and not @removed.has(student) { found.push(@goes_by[student]) }
  }

  found.sorted()
}

pub fn Entry.correct(self) -> Int {
  @names.find_where(name => name is none) else panic("one option is correct")
}

// The two answers of a student who gave both.
pub fn Entry.both(self, student: Int) -> (Int, Int)? { (try @first[student], try @second[student]) }

pub fn Entry.moves(self) -> List<(Int, Int)> {
  List.filled_by(students.size, student => @both(student)).filter_map(it => it)
}

pub fn Model.earlier_of(self, entry: Entry) -> Entry? {
  @entries.first_where(it => it.id == entry.repeats)
}

// How many began right and how many are counted, and the others' names and options.
pub fn Model.comparison(self, repeat: Entry) -> (Int, Int, List<(Text, Int)>)? {
  earlier = try @earlier_of(repeat)
  if repeat.stage is not :closed { return none }
  var right = 0, wrong = List<(Text, Int)>()
  for student, name in @goes_by {
    (_, ended_on) = earlier.both(student) else continue
    began_on = repeat.first[student] else continue
    if ended_on != earlier.correct() { continue }
    if began_on == repeat.correct() { right += 1 } else { wrong.push((name, began_on)) }
  }

  (right, right + wrong.size, wrong.sorted())
}

// The correct option of a closed question, as a student is told it.
pub fn Model.told_correct(self, entry: Entry) -> Int? {
  is_hidden = @entries.any(it => it.stage.is_open() and it.prompt == entry.prompt)
  if is_hidden { none } else { entry.correct() }
}

// For each question that tested anyone: its number, how many it tested, and how many of them held
// the misunderstanding before and after.
pub fn Model.readings(self, name: Str) -> List<(Int, Int, Int, Int)> {
  var found = List<(Int, Int, Int, Int)>()
  for entry in @closed() {
    moves = entry.moves()
    if moves.is_empty() or not entry.names.any(it => it == name) { continue }
    before = moves.count(move => entry.names[move.0] == name)
    after = moves.count(move => entry.names[move.1] == name)
    found.push((entry.number, moves.size, before, after))
  }

  found
}

// The students in whom it persists, and the numbers of the questions in which they ended on it.
pub fn Model.holders(self, name: Str) -> List<(Text, List<Int>)> {
  var found = List<(Text, List<Int>)>()
  for student, id in students {
    if @removed.has(student) { continue }
    var tested = List<Int>(), ended_on = List<Int>()
    for entry in @closed() {
      (_, second) = entry.both(student) else continue
      if entry.names.any(it => it == name) { tested.push(entry.number) }
      if entry.names[second] == name { ended_on.push(entry.number) }
    }

    if ended_on.size >= 2 and ended_on.last() == tested.last() { found.push((id, ended_on)) }
  }

  found
}

pub fn Model.status(self, name: Str) -> Text {
  if not @holders(name).is_empty() { return "persists" }
  (_, _, _, after) = @readings(name).last() else return "untested"
  if after > 0 { "survived" } else { "cleared" }
}
