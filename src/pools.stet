// Divides those who answered into pools by where they sit, and groups each pool by itself. The
// whole room is the case in which there are no tables. pooling.stet says what the claims mean.
import ./grouping { Answer }
import ./mixing { challenged, is_grouping, places_in }
import ./pooling { are_listed, belongs, headcount, is_smallest, is_well_grouped, pool_at, seats_of }

// A table is known here by its position in the class's list.
pub data Seated { table: Int?, answer: Answer }

// The rest's pool has no table. `visitor_id` is the student, if any, who joined from elsewhere.
pub data Pool { table: Int?, visitor_id: Text?, groups: List<List<Answer>> }

pub fn group(seated: [Seated], table_count: Size) -> List<Pool> {
  proved require are_listed(seats_of(seated), table_count)

  // There's a Pool for each table and then one for the rest, though some may have no groups.
  claim result.size == table_count + 1
  claim every i, pool in result { pool.table == table_at(i, table_count) }
  claim every pool in result { is_well_grouped(pool.groups, pool_at(seated, pool.table)) }

  // Wherever they sit, nobody is left out or grouped twice, unless they answered alone.
  claim if seated.size >= 2 {
    every answer: Answer {
      result.sum(pool => places_in(pool.groups, answer)) == seated.count(it => it.answer == answer)
    }
  }

  plan = Plan(seated.map(it => it.table), table_count)
  pools = List.filled_by(table_count + 1, i => Pool(seated, plan, table_at(i, table_count)))
  if seated.size >= 2 {
    prove every answer: Answer {
      pools.sum(pool => places_in(pool.groups, answer)) == seated.count(it => it.answer == answer)
    } by {
      nobody_is_left_out(seated, plan, pools, answer)
    }
  }

  pools
}

// The room can see the pools and their groups' sizes, so those mustn't depend on what anyone chose.
pub proof fn pools_hide_the_totals(seated: [Seated], others: [Seated], table_count: Size) {
  require are_listed(seats_of(seated), table_count) and seated.size == others.size
  require every i in 0..seated.size {
    seated[i].table == others[i].table
      and seated[i].answer.student_id == others[i].answer.student_id
  }

  claim every table: Int? {
    pool_at(seated, table).map(it => it.student_id)
      == pool_at(others, table).map(it => it.student_id)
  }

  claim if group(seated, table_count) returns pools and group(others, table_count) returns theirs {
    every i in 0..=table_count {
      pools[i].groups.map(it => it.size) == theirs[i].groups.map(it => it.size)
    }
  }

  prove identical(seats_of(seated), seats_of(others))
  prove every table: Int? {
    pool_at(seated, table).map(it => it.student_id)
      == pool_at(others, table).map(it => it.student_id)
  } by {
    same_students(seated, others, seats_of(seated), table)
  }
}

fn table_at(position: Int, table_count: Int) -> Int? {
  if position < table_count { position } else { none }
}

fn Pool.new(seated: [Seated], plan: Plan, table: Int?) -> Pool {
  proved require is_plan_for(plan, seats_of(seated))
  claim result.table == table and is_well_grouped(result.groups, pool_at(seated, table))

  members = seated.filter(it => plan.pool_for(it.table) == table)
  visitor = members.first_where(it => table is not none and it.table != table)
  Pool {
    table,
    visitor_id: visitor?.answer.student_id,
    groups: grouping.form_groups(members.map(it => copy it.answer)),
  }
}

// How many students have someone to disagree with once they're grouped.
pub fn most_challenged(seated: [Seated], table_count: Size) -> Int {
  proved require are_listed(seats_of(seated), table_count)

  claim if group(seated, table_count) returns pools {
    result == pools.sum(it => challenged(it.groups))
  }

  group(seated, table_count).sum(pool => mixing.count_challenged(pool.groups))
}

// It's made from the seats alone, so the pools can't depend on what anyone chose. `headcounts` is
// by table, and `host` is the table that takes in the rest, if that's just one student.
data Plan { headcounts: List<Int>, host: Int? }

fn Plan.new(seats: [Int?], table_count: Size) -> Plan {
  proved require are_listed(seats, table_count)
  claim is_plan_for(result, seats)

  headcounts = List.filled_by(table_count, table => seats.count(seat => seat == table))
  if seats.count(seat => not has_company(headcounts, seat)) != 1 {
    return Plan { headcounts, host: none }
  }

  var host: Int? = none
  for table, count in headcounts {
    invariant match host {
      some(best) => 0 <= best < table and headcounts[best] >= 2 and every other in 0..table {
        headcounts[other] < 2
          or headcounts[best] < headcounts[other]
          or (headcounts[best] == headcounts[other] and best <= other)
      }
      none => every other in 0..table { headcounts[other] < 2 }
    }

    if count >= 2 and (host is not some(best) or count < headcounts[best]) { host = table }
  }

  Plan { headcounts, host }
}

fn Plan.pool_for(self, seat: Int?) -> Int? {
  if has_company(@headcounts, seat) { seat } else { @host }
}

fn has_company(headcounts: [Int], seat: Int?) -> Bool {
  seat is some(table) and headcounts[table] >= 2
}

// ## For the proofs

spec fn is_plan_for(plan: Plan, seats: [Int?]) -> Bool {
  are_listed(seats + [plan.host], plan.headcounts.size) and every seat in seats {
    every table: Int? {
      (plan.pool_for(seat) == table) == belongs(seats, seat, table)
    }
  }
}

proof fn same_students(seated: [Seated], others: [Seated], seats: [Int?], table: Int?) {
  require seated.size == others.size and every i in 0..seated.size {
    seated[i].table == others[i].table
      and seated[i].answer.student_id == others[i].answer.student_id
  }

  claim seated
      .filter(it => belongs(seats, it.table, table))
      .map(it => it.answer)
      .map(it => it.student_id)
    == others
      .filter(it => belongs(seats, it.table, table))
      .map(it => it.answer)
      .map(it => it.student_id)

  if seated.size > 0 {
    same_students(seated[..seated.size - 1], others[..others.size - 1], seats, table)
  }
}

// A table's pool has two or more, and someone who would be alone in the rest has a table to join.
proof fn nobody_is_alone(seated: [Seated], table: Int?) {
  require seated.size >= 2
  claim pool_at(seated, table).size != 1

  seats = seats_of(seated)
  prove pool_at(seated, table).size == seats.count(seat => belongs(seats, seat, table))
}

// This is about the first few pools, so that it can add them one at a time.
proof fn nobody_is_left_out(seated: [Seated], plan: Plan, pools: [Pool], answer: Answer) {
  spec table_count = plan.headcounts.size

  require seated.size >= 2 and is_plan_for(plan, seats_of(seated)) and pools.size <= table_count + 1
  require every i, pool in pools {
    pool.table == table_at(i, table_count)
      and is_well_grouped(pool.groups, pool_at(seated, pool.table))
  }

  claim pools.sum(pool => places_in(pool.groups, answer)) == seated.count(
    it => it.answer == answer and (plan.pool_for(it.table) else table_count) < pools.size
  )

  if pools.size > 0 {
    last = pools[pools.size - 1]
    nobody_is_left_out(seated, plan, pools[..pools.size - 1], answer)
    nobody_is_alone(seated, last.table)
    groups_hold_their_pool(last.groups, pool_at(seated, last.table), answer)
    pool_follows_the_plan(seated, plan, last.table, answer)
  }
}

proof fn groups_hold_their_pool(groups: [List<Answer>], pool: [Answer], answer: Answer) {
  require is_well_grouped(groups, pool) and pool.size != 1
  claim places_in(groups, answer) == pool.count(it => it == answer)

  copies_are_equal(groups.flat_map(group => group), answer)
}

proof fn copies_are_equal(answers: [Answer], answer: Answer) {
  claim answers.count_of(answer) == answers.count(it => it == answer)
}

proof fn pool_follows_the_plan(seated: [Seated], plan: Plan, table: Int?, answer: Answer) {
  require is_plan_for(plan, seats_of(seated))
  claim pool_at(seated, table).count(it => it == answer)
    == seated.count(it => it.answer == answer and plan.pool_for(it.table) == table)

  prove pool_at(seated, table).count(it => it == answer)
    == seated.count(it => it.answer == answer and belongs(seats_of(seated), it.table, table))
  prove every it in seated {
    belongs(seats_of(seated), it.table, table) == (plan.pool_for(it.table) == table)
  }
}
