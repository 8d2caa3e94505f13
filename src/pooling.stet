// For claims only: which pool a student belongs in, and what it means to group a pool well. `seats`
// has the table, if any, of each student who answered.
import ./grouping { Answer }
import ./mixing { challenged, is_grouping }
import ./pools { Seated }

pub spec fn headcount(seats: [Int?], table: Int) -> Int { seats.count(seat => seat == table) }

pub spec fn is_shared(seats: [Int?], seat: Int?) -> Bool {
  seat is some(table) and headcount(seats, table) >= 2
}

pub spec fn rest_size(seats: [Int?]) -> Int { seats.count(seat => not is_shared(seats, seat)) }

// Of the tables that are pools, it has the fewest, and is the earliest of those that tie.
pub spec fn is_smallest(seats: [Int?], table: Int) -> Bool {
  headcount(seats, table) >= 2 and every other: Int {
    if headcount(seats, other) >= 2 {
      headcount(seats, table) < headcount(seats, other)
        or (headcount(seats, table) == headcount(seats, other) and table <= other)
    }
  }
}

// Someone with this seat is in the pool of `table`, or in the rest's if that's none.
pub spec fn belongs(seats: [Int?], seat: Int?, table: Int?) -> Bool {
  if is_shared(seats, seat) {
    table == seat
  } else if rest_size(seats) == 1 and seats.size > 1 {
    table is some(host) and is_smallest(seats, host)
  } else {
    table is none
  }
}

pub spec fn are_listed(seats: [Int?], table_count: Int) -> Bool {
  every seat in seats { seat is not some(table) or 0 <= table < table_count }
}

pub spec fn seats_of(seated: [Seated]) -> [Int?] { seated.map(it => it.table) }

pub spec fn pool_at(seated: [Seated], table: Int?) -> [Answer] {
  seated.filter(it => belongs(seats_of(seated), it.table, table)).map(it => it.answer)
}

// There are as few groups as there can be, and no other grouping mixes the pool better.
pub spec fn is_well_grouped(groups: [List<Answer>], pool: [Answer]) -> Bool {
  if pool.size < 2 { return groups.is_empty() }
  is_grouping(groups, pool)
    and groups.size == pool.size.ceil_div(3)
    and every i in 0..groups.size { (groups[i].size == 3) == (i < pool.size - 2 * groups.size) }
    and every other: List<List<Answer>> {
      if is_grouping(other, pool) { challenged(other) <= challenged(groups) }
    }
}
