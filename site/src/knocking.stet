// Where a knock sends each bean, and which beans go first.
import ./board { Cell }

// The square of the straight line between two cells.
fn distance(from: Cell, to: Cell) -> Int {
  claim result
    == (to % 60 - from % 60) * (to % 60 - from % 60) + (to / 60 - from / 60) * (to / 60 - from / 60)

  (right, down) =
    (board.column_of(to) - board.column_of(from), board.row_of(to) - board.row_of(from))
  right * right + down * down
}

// The target that a bean in this cell heads for. In a tie it's the left one, and then the lower.
pub fn nearest(from: Cell, targets: [Cell]) -> Cell? {
  claim (result is none) == targets.is_empty()
  claim if result is some(chosen) {
    targets.has(chosen) and every other in targets {
      distance(from, chosen) <= distance(from, other)
        and if distance(from, chosen) == distance(from, other) {
          chosen % 60 < other % 60 or (chosen % 60 == other % 60 and chosen >= other)
        }
    }
  }

  targets.min_by(to => (distance(from, to), board.column_of(to), -board.row_of(to)))
}

// Beans go in the order of their ranks: the nearest to its target, then the lower, then the left.
pub fn rank(from: Cell, target: Cell) -> (Int, Int, Int) {
  (distance(from, target), -board.row_of(from), board.column_of(from))
}
