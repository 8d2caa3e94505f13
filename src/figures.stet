// Proofs that each figure which the page works out from a Tally counts the students that its label
// says it does. Nothing calls them.
import ../share/tally { Tally }
import ../share/terms { Choice }
import ./question { Response }

spec fn answered_twice(it: Response) -> Bool { it.first is not none and it.second is not none }

// `Outcome.new` claims this of every Tally that the server sends.
pub spec fn is_tally_of(tally: Tally, responses: [Response], options: Int) -> Bool {
  tally.first.size == options
    and tally.second.size == options
    and every i in 0..options {
      tally.first[i] == responses.count(it => it.first == i)
        and tally.second[i] == responses.count(it => it.second == i)
    }
    and tally.moves.size == options
    and every row in tally.moves { row.size == options }
    and every it in responses {
      (it.first else -1) < options and (it.second else -1) < options
    }
    and every from in 0..options {
      every to in 0..options {
        tally.moves[from][to] == responses.count(it => it.first == from and it.second == to)
      }
    }
}

pub proof fn figures_for_an_option(
  tally: Tally,
  responses: [Response],
  options: Size,
  option: Size,
) {
  require is_tally_of(tally, responses, options) and option < options
  claim if tally.started_on(option) returns shown {
    shown == responses.count(it => answered_twice(it) and it.first == option)
  }

  claim if tally.ended_on(option) returns shown {
    shown == responses.count(it => answered_twice(it) and it.second == option)
  }

  claim if tally.stayed_on(option) returns shown {
    shown == responses.count(it => it.first == option and it.second == option)
  }

  claim if tally.moved_to(option) returns shown {
    shown
      == responses.count(it => answered_twice(it) and it.first != option and it.second == option)
  }

  claim if tally.moved_from(option) returns shown {
    shown
      == responses.count(it => answered_twice(it) and it.first == option and it.second != option)
  }

  adds_up(tally.moves[option], responses, it => if it.first == option { it.second } else { none })
  adds_up(tally.moves.map(row => row[option]), responses, it => if it.second == option {
    it.first
  } else {
    none
  })
}

pub proof fn figures_for_the_class(tally: Tally, responses: [Response], options: Size) {
  require is_tally_of(tally, responses, options)
  claim if tally.answered_twice() returns shown {
    shown == responses.count(it => answered_twice(it))
  }

  claim if tally.changed_minds() returns shown {
    shown == responses.count(it => answered_twice(it) and it.first != it.second)
  }

  prove every from in 0..options {
    tally.moves[from].sum() == responses.count(it => answered_twice(it) and it.first == from)
  } by {
    adds_up(tally.moves[from], responses, it => if it.first == from { it.second } else { none })
  }

  adds_up(tally.moves.map(row => row.sum()), responses, it => if answered_twice(it) {
    it.first
  } else {
    none
  })

  adds_up(
    range_list(0, options).map(i => tally.moves[i][i]),
    responses,
    it => if it.first == it.second { it.first } else { none },
  )
}

// If students are sorted into piles, the piles' sizes add up to the students who are in one.
proof fn adds_up(sizes: [Int], responses: [Response], pile: fn(Response) -> Choice?) {
  require every i in 0..sizes.size { sizes[i] == responses.count(it => pile(it) == i) }
  claim sizes.sum() == responses.count(it => pile(it) is some(i) and i < sizes.size)

  if sizes.size > 0 { adds_up(sizes[..sizes.size - 1], responses, pile) }
}
