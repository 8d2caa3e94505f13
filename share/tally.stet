// How many students chose each option.

// `first` and `second` are by option, and count everyone who answered in that round.
// `moves[from][to]` counts only those who answered both times.
pub data Tally { first: List<Int>, second: List<Int>, moves: List<List<Int>> }

// These too count only students who answered both times.

pub fn Tally.started_on(self, option: Int) -> Int { @moves[option].sum() }
pub fn Tally.ended_on(self, option: Int) -> Int { @moves.sum(row => row[option]) }
pub fn Tally.stayed_on(self, option: Int) -> Int { @moves[option][option] }
pub fn Tally.answered_twice(self) -> Int { @moves.sum(row => row.sum()) }

pub fn Tally.changed_minds(self) -> Int {
  @answered_twice() - List.filled_by(@moves.size, option => @stayed_on(option)).sum()
}

// Those who came to the option from another, and those who left it for another.
pub fn Tally.moved_to(self, option: Int) -> Int { @ended_on(option) - @stayed_on(option) }
pub fn Tally.moved_from(self, option: Int) -> Int { @started_on(option) - @stayed_on(option) }

// The share of them who were on the option before they argued, and after.
pub fn Tally.percent_before_and_after(self, option: Int) -> (Int, Int) {
  counted = @answered_twice()
  (percent(@started_on(option), counted), percent(@ended_on(option), counted))
}

// Rounds to the nearest whole number, and is 0 if there's nobody to count.
pub fn percent(part: Int, whole: Int) -> Int {
  claim if whole == 0 { result == 0 }
  claim if 0 <= part <= whole { 0 <= result <= 100 }
  claim if 0 <= part and 0 < whole { -whole < 2 * (result * whole - 100 * part) <= whole }

  if whole == 0 { 0 } else { (200 * part + whole) / (2 * whole) }
}

expect percent(1, 3) == 33 and percent(2, 3) == 67 and percent(0, 0) == 0
