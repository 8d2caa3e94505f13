// Lays out the drawing of who moved where. Each option has a block on the left for the first round,
// and one on the right for the second. A ribbon joins two blocks, and is as thick as its students.
import ../../share/tally { Tally }

pub const height = 300.0

// This leaves room for a label beside even the thinnest block.
const gap = 26.0

pub data Block { key option: Int, students: Int, top: F64, thickness: F64 }
pub data Ribbon { from: Int, to: Int, students: Int, left_top: F64, right_top: F64, thickness: F64 }
pub data Drawing { left: List<Block>, right: List<Block>, ribbons: List<Ribbon> }

pub fn lay_out(tally: Tally) -> Drawing {
  options = tally.moves.size
  scale = (height - gap * F64(options)) / F64(max(tally.answered_twice(), 1))
  left = stack(List.filled_by(options, option => tally.started_on(option)), scale)
  right = stack(List.filled_by(options, option => tally.ended_on(option)), scale)

  var ribbons = List<Ribbon>(), right_tops = right.map(block => block.top)
  for from, row in tally.moves {
    var left_top = left[from].top
    for to, students in row {
      if students == 0 { continue }
      thickness = F64(students) * scale
      ribbons.push(Ribbon { from, to, students, left_top, right_top: right_tops[to], thickness })
      left_top += thickness
      right_tops[to] += thickness
    }
  }

  Drawing { left, right, ribbons }
}

fn stack(counts: [Int], scale: F64) -> List<Block> {
  var blocks = List<Block>(), top = gap / 2.0
  for option, students in counts {
    thickness = F64(students) * scale
    blocks.push(Block { option, students, top, thickness })
    top += thickness + gap
  }

  blocks
}

test "ribbons fill their blocks, one below another" {
  // Two gaps leave 248 for four students, which is 62 each.
  drawing = lay_out(Tally { first: [3, 1], second: [1, 3], moves: [[1, 2], [0, 1]] })
  expect drawing.left.map(it => (it.top, it.thickness)) == [(13.0, 186.0), (225.0, 62.0)]
  expect drawing.right.map(it => (it.top, it.thickness)) == [(13.0, 62.0), (101.0, 186.0)]
  expect drawing.ribbons.map(it => (it.from, it.to, it.left_top, it.right_top, it.thickness))
    == [(0, 0, 13.0, 13.0, 62.0), (0, 1, 75.0, 101.0, 124.0), (1, 1, 225.0, 225.0, 62.0)]
}
