import ../share/terms { Choice }

// Each letter is a student, at the table with that position. The last text has those with no table.
fn room(tables: [Str]) -> List<Seated> {
  var seated = List<Seated>()
  for position, letters in tables {
    table = if position < tables.size - 1 { some(position) } else { none }
    for letter in letters.chars {
      seated.push(Seated { table, answer: Answer { student_id: "{letter}", choice: 0 } })
    }
  }

  seated.reversed()
}

fn members(pool: Pool) -> List<Text> {
  pool.groups.flat_map(it => it.map(answer => copy answer.student_id)).sorted()
}

// Gives the pools in the same way, with a visitor's letter as a capital.
fn pooled(tables: [Str]) -> List<Text> {
  group(room(tables), tables.size - 1).map(pool => {
    members(pool).map(id => if id == pool.visitor_id { id.upper_ascii() } else { copy id }).join("")
  })
}

test "a table at which two or more answered is a pool, and the others are one more" {
  expect pooled(["abc", "de", ""]) == ["abc", "de", ""]
  expect pooled(["abc", "de", "h", "i"]) == ["abc", "de", "", "hi"]
  expect pooled(["a", "", "b", ""]) == ["", "", "", "ab"]
  expect pooled(["abcd"]) == ["abcd"]
}

test "someone who is left over joins the smallest pool, and the earliest on a tie" {
  expect pooled(["abc", "de", "h", ""]) == ["abc", "deH", "", ""]
  expect pooled(["ab", "de", "h", ""]) == ["abH", "de", "", ""]
  expect pooled(["", "abc", "de", "fg", "i"]) == ["", "abc", "deI", "fg", ""]
}

test "someone who answered alone has no group" {
  expect pooled(["", "h", ""]) == ["", "", ""] and pooled(["", "h"]) == ["", ""]
  expect pooled(["", ""]) == ["", ""]
}

type Position = Int where 0 <= it < 4

test "everyone lands in one group, and what they chose changes no pool and no size" (
  students: List<(Position?, Choice)>,
) {
  seated = List.filled_by(students.size, i => Seated {
    table: students[i].0.map(it => Int(it)),
    answer: Answer { student_id: "{i}", choice: students[i].1 },
  })

  agreed = seated.map(it => Seated { ..it, answer: Answer { ..it.answer, choice: 0 } })
  (pools, agreed_pools) = (group(seated, 4), group(agreed, 4))
  expect pools.flat_map(members).sorted()
    == if seated.size == 1 { [] } else { seated.map(it => copy it.answer.student_id).sorted() }
  expect pools.map(members) == agreed_pools.map(members)
  expect pools.map(pool => pool.groups.map(it => it.size))
    == agreed_pools.map(pool => pool.groups.map(it => it.size))
}
