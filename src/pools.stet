// Divides those who answered into pools by where they sit, and groups each pool by itself. The
// whole room is the case in which there are no tables.
import ./grouping { Answer }
import ./mixing

// A table is known here by its position in the class's list.
pub data Seated { table: Int?, answer: Answer }

// The rest's pool has no table. `visitor_id` is the student, if any, who joined from elsewhere.
pub data Pool { table: Int?, visitor_id: Text?, groups: List<List<Answer>> }

// There's a Pool for each table and then one for the rest, though some may have no groups.
pub fn group(seated: [Seated], table_count: Size) -> List<Pool> {
  plan = Plan(seated.map(it => it.table), table_count)
  List.filled_by(table_count + 1, position => {
    table = if position < table_count { some(position) } else { none }
    members = seated.filter(it => plan.pool_for(it.table) == table)
    visitor = members.first_where(it => table is not none and it.table != table)
    Pool {
      table,
      visitor_id: visitor?.answer.student_id,
      groups: grouping.form_groups(members.map(it => copy it.answer)),
    }
  })
}

// How many students have someone to disagree with once they're grouped.
pub fn most_challenged(seated: [Seated], table_count: Size) -> Int {
  group(seated, table_count).sum(pool => mixing.count_challenged(pool.groups))
}

// It's made from the seats alone, so the pools can't depend on what anyone chose. `headcounts` is
// by table, and `host` is the table that takes in the rest, if that's just one student.
data Plan { headcounts: List<Int>, host: Int? }

fn Plan.new(seats: [Int?], table_count: Size) -> Plan {
  headcounts = List.filled_by(table_count, table => seats.count(seat => seat == table))
  if seats.count(seat => not has_company(headcounts, seat)) != 1 {
    return Plan { headcounts, host: none }
  }

  var host: Int? = none
  for table, headcount in headcounts {
    if headcount >= 2 and (host is not some(best) or headcount < headcounts[best]) { host = table }
  }

  Plan { headcounts, host }
}

fn Plan.pool_for(self, seat: Int?) -> Int? {
  if has_company(@headcounts, seat) { seat } else { @host }
}

fn has_company(headcounts: [Int], seat: Int?) -> Bool {
  seat is some(table) and headcounts[table] >= 2
}
