// Measures the gaps in a tile. The gap at a cell is the largest empty circle centered there, and
// its size is the square of that circle's radius, which keeps it a whole number.
import ./grid { Cell, Position, distance, side, wrap }
import ./tile { Tile }

// The size of every gap in an empty tile. No two cells are this far apart.
pub const boundless = side * side

pub type GapSize = Int where 0 <= it <= boundless

spec fn squared_distance(from: Position, to: Position) -> Int {
  distance(from, to) * distance(from, to)
}

pub spec fn separation(a: Cell, b: Cell) -> Int {
  squared_distance(a.x, b.x) + squared_distance(a.y, b.y)
}

spec fn touches_a_shape(tile: Tile, center: Cell, size: Int) -> Bool {
  any cell: Cell { tile.is_taken(cell) and size == separation(center, cell) }
}

// A circle of this size has no shape inside it, and touches one unless the tile is empty.
pub spec fn is_gap(tile: Tile, center: Cell, size: Int) -> Bool {
  is_empty = every cell: Cell {
    if tile.is_taken(cell) { size <= separation(center, cell) }
  }

  is_empty and (touches_a_shape(tile, center, size) or size == boundless)
}

type Line = List<GapSize> where it.size == side

// A squared distance is a part across plus a part down. Each column holds its cells' parts across,
// to the nearest shape in the same row, and `at` adds the part down.
pub type Gaps { columns: List<Line> } where columns.size == side

pub fn Gaps.at(self, cell: Cell) -> GapSize { nearest(@columns[cell.x], cell.y) }

pub fn measure(tile: Tile) -> Gaps {
  claim every cell: Cell { is_gap(tile, cell, result.at(cell)) }

  rows = List.filled_by(side, y => measure_row(tile, y))
  found = Gaps { columns: List.filled_by(side, x => rows.map(row => row[x])) }

  prove every cell: Cell { is_gap(tile, cell, found.at(cell)) } by {
    parts_add_up(tile, found.columns[cell.x], cell)
  }

  found
}

spec fn is_gap_in_row(tile: Tile, center: Position, y: Position, size: Int) -> Bool {
  is_empty = every x: Position {
    if tile.is_taken(Cell { x, y }) { size <= squared_distance(center, x) }
  }

  touches = any x: Position {
    tile.is_taken(Cell { x, y }) and size == squared_distance(center, x)
  }

  is_empty and (touches or size == boundless)
}

proof fn parts_add_up(tile: Tile, column: Line, center: Cell) {
  require every y: Position { is_gap_in_row(tile, center.x, y, column[y]) }
  claim is_gap(tile, center, nearest(column, center.y))

  prove every y: Position {
    if column[y] < boundless {
      touches_a_shape(tile, center, column[y] + squared_distance(center.y, y))
    }
  } by {
    prove every x: Position {
      if tile.is_taken(Cell { x, y }) {
        touches_a_shape(tile, center, separation(center, Cell { x, y }))
      }
    }
  }
}

fn measure_row(tile: Tile, y: Position) -> Line {
  claim every x: Position { is_gap_in_row(tile, x, y, result[x]) }

  row: Line = List.filled_by(side, x => if tile.is_taken(Cell { x, y }) { 0 } else { boundless })
  List.filled_by(side, x => nearest(row, x))
}

// The least sum of an entry and its squared distance from `center`.
fn nearest(line: Line, center: Position) -> GapSize {
  claim every at: Position { result <= line[at] + squared_distance(center, at) }
  claim any at: Position { result == line[at] + squared_distance(center, at) }

  var least = line[center], step = 1
  while step <= side / 2 and step * step < least {
    invariant every at: Position {
      if distance(center, at) < step { least <= line[at] + squared_distance(center, at) }
    }

    least = min(least, min(line[wrap(center - step)], line[wrap(center + step)]) + step * step)
    step += 1
  }

  least
}
