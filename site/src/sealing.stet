// Where air is sealed in. It reaches the room by the board's top or bottom, and passes between
// beans, but not through walls or jets, even where those meet only at a corner.
import ./board { Cell, Field }
import ./chamber { Chamber, Jet }

// ## The rule

pub spec fn has_way_out(cell: Int, solids: Field<Bool>) -> Bool {
  is_linked(cell, top_and_bottom(), solids)
}

// No part of the jet's mouth has a way out.
pub spec fn is_sealed(jet: Jet, solids: Field<Bool>) -> Bool {
  every cell in jet.outlets() { not has_way_out(cell, solids) }
}

fn top_and_bottom() -> List<Cell> {
  claim every cell: Cell { result.has(cell) == (cell < 60 or cell >= 53 * 60) }

  var cells = List<Cell>()
  for column in 0..board.columns {
    cells.push(board.cell_at(column, 0))
    cells.push(board.cell_at(column, board.rows - 1))
  }

  cells
}

spec data Steps { count: Int }

spec fn is_linked(cell: Int, ends: [Cell], blocked: Field<Bool>) -> Bool {
  any steps: Steps { is_within(cell, steps.count, ends, blocked) }
}

// Whether a path of this many steps or fewer leads to one of the ends, with no cell of it blocked.
spec fn is_within(cell: Int, steps: Int, ends: [Cell], blocked: Field<Bool>) -> Bool {
  decreases steps

  if steps < 0 or not (0 <= cell < board.cell_count) or blocked[cell] { return false }
  if ends.has(cell) { return true }
  steps > 0 and any next: Cell {
    share_a_side(cell, next) and is_within(next, steps - 1, ends, blocked)
  }
}

spec fn share_a_side(one: Int, other: Int) -> Bool {
  (one - other).abs() == board.columns
    or ((one - other).abs() == 1 and one / board.columns == other / board.columns)
}

// ## Finding it

// Whether each of the chamber's jets is wholly sealed in.
pub fn sealed_jets(built: Chamber) -> List<Bool> {
  claim result.size == built.jets.size
  claim every k, jet in built.jets { result[k] == is_sealed(jet, built.solids()) }

  vented = spread(top_and_bottom(), built.solids())
  built.jets.map(jet => jet.outlets().all(cell => not vented[cell]))
}

// The pockets with no way out that a jet opens into. A pocket with no jet is left out, since
// nothing is blown into it.
pub fn trapped_air(solids: Field<Bool>, jets: [Jet]) -> Field<Bool> {
  claim every jet in jets {
    every cell in jet.outlets() {
      (solids[cell] or result[cell]) == not has_way_out(cell, solids)
    }
  }

  claim every cell: Cell {
    if result[cell] { not has_way_out(cell, solids) }
  }

  // A chamber with no sealed jet is left just as it is.
  claim if result.has(true) {
    any jet in jets {
      any cell in jet.outlets() { not solids[cell] and not has_way_out(cell, solids) }
    }
  }

  vented = spread(top_and_bottom(), solids)
  blocked = List.filled_by(board.cell_count, cell => solids[cell] or vented[cell])
  spread(jets.flat_map(jet => jet.outlets()), blocked)
}

// The cells that can be reached from the starts, without entering any that's blocked.
fn spread(starts: [Cell], blocked: Field<Bool>) -> Field<Bool> {
  claim every cell: Cell { result[cell] == is_linked(cell, starts, blocked) }
  claim if starts.all(start => blocked[start]) { not result.has(true) }
  claim terminates

  var search = Search {}
  for k, cell in starts {
    invariant search.is_sound(starts, blocked)
    invariant every start in starts[..k] { blocked[start] or search.reached[start] }

    search.visit(cell, blocked)
  }

  while search.waiting.pop() is some(cell) {
    decreases search.waiting.size + search.reached.count(is_reached => not is_reached)
    invariant search.is_sound(starts, blocked)

    // No start is forgotten, so once nothing is waiting, every path from one has been followed.
    invariant every start in starts { blocked[start] or search.reached[start] }

    prove every next: Cell {
      if share_a_side(cell, next) and not blocked[next] { is_linked(next, starts, blocked) }
    } by {
      links_neighbor(cell, next, starts, blocked)
    }

    if cell % board.columns > 0 { search.visit(cell - 1, blocked) }
    if cell % board.columns < board.columns - 1 { search.visit(cell + 1, blocked) }
    if cell >= board.columns { search.visit(cell - board.columns, blocked) }
    if cell < board.cell_count - board.columns { search.visit(cell + board.columns, blocked) }
  }

  prove every cell: Cell {
    every steps: Steps {
      if is_within(cell, steps.count, starts, blocked) { search.reached[cell] }
    }
  } by {
    misses_none(search.reached, cell, steps.count, starts, blocked)
  }

  search.reached
}

// `waiting` has the cells that were reached, and whose neighbors are still to be visited.
type Search {
  reached: Field<Bool> = List.filled(board.cell_count, false),
  waiting: List<Cell> = [],
}

fn Search.visit(edit self, cell: Cell, blocked: Field<Bool>) {
  if blocked[cell] or @reached[cell] { return }
  @reached[cell] = true
  @waiting.push(cell)
}

// ## Proving it

// It has reached only cells that are linked to a start, and gone on from each that isn't waiting.
spec fn Search.is_sound(self, starts: [Cell], blocked: Field<Bool>) -> Bool {
  @waiting.all(cell => @reached[cell]) and every cell: Cell {
    if @reached[cell] {
      is_linked(cell, starts, blocked)
        and (@waiting.has(cell) or is_surrounded(cell, @reached, blocked))
    }
  }
}

spec fn is_surrounded(cell: Int, reached: Field<Bool>, blocked: Field<Bool>) -> Bool {
  every next: Cell {
    if share_a_side(cell, next) { blocked[next] or reached[next] }
  }
}

proof fn links_neighbor(cell: Cell, next: Cell, ends: [Cell], blocked: Field<Bool>) {
  require is_linked(cell, ends, blocked) and share_a_side(cell, next) and not blocked[next]
  claim is_linked(next, ends, blocked)

  prove every steps: Steps {
    if is_within(cell, steps.count, ends, blocked) { is_linked(next, ends, blocked) }
  } by {
    links(next, Steps { count: steps.count + 1 }, ends, blocked)
  }
}

proof fn links(cell: Cell, steps: Steps, ends: [Cell], blocked: Field<Bool>) {
  claim if is_within(cell, steps.count, ends, blocked) { is_linked(cell, ends, blocked) }
}

proof fn misses_none(
  reached: Field<Bool>,
  cell: Cell,
  steps: Int,
  ends: [Cell],
  blocked: Field<Bool>,
) {
  require every end in ends { blocked[end] or reached[end] }
  require every other: Cell {
    if reached[other] { is_surrounded(other, reached, blocked) }
  }

  claim if is_within(cell, steps, ends, blocked) { reached[cell] }
  decreases steps

  if steps > 0 {
    prove every next: Cell {
      if is_within(next, steps - 1, ends, blocked) { reached[next] }
    } by {
      misses_none(reached, next, steps - 1, ends, blocked)
    }
  }
}
