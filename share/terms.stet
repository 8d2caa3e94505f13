// The words for a question that the server and the page both use.

pub const fewest_options = 2
pub const most_options = 6

// One of a question's options, by its position.
pub type Choice = Int where 0 <= it < most_options

pub fn letter(option: Int) -> Text { "{Char(u8('A') + u8(option))}" }

expect letter(0) == "A" and letter(5) == "F"

// Students talk in their groups during the second round, and answer again when they're ready.
pub table Stage | label: Str {
  draft         | "Draft"
  first_round   | "First round"
  second_round  | "Second round"
  closed        | "Closed"
}

pub fn Stage.is_open(self) -> Bool { self is :first_round | :second_round }

// A saved answer's key has its round's number.
pub table Round | number: Int | stage: Stage {
  first         | 1           | :first_round
  second        | 2           | :second_round
}

// How the teacher has students grouped as she closes a first round.
pub type Way = at_tables | whole_room
