// A shape goes into the largest remaining gap that can take it. A gap can take a shape if that fits
// at one of its turns, with its middle at the gap's center.
import ./gaps { GapSize, is_gap }
import ./grid { Cell, side }
import ./tile { Piece, Stamp, Tile }

// A gap, and which of a shape's turns fits there.
pub data Opening { center: Cell, size: GapSize, turn: Size }

pub spec fn can_take(tile: Tile, turns: [Stamp], center: Cell) -> Bool {
  any stamp in turns { tile.has_room(stamp, center) }
}

pub spec fn is_full(tile: Tile, turns: [Stamp]) -> Bool {
  every center: Cell { not can_take(tile, turns, center) }
}

pub spec fn is_largest(tile: Tile, turns: [Stamp], opening: Opening) -> Bool {
  is_gap(tile, opening.center, opening.size) and every center: Cell {
    if can_take(tile, turns, center) { gaps.measure(tile).at(center) <= opening.size }
  }
}

// The tile has gained just this shape, at the center of the largest gap that could take it.
pub spec fn is_tucked(before: Tile, after: Tile, turns: [Stamp], opening: Opening) -> Bool {
  is_largest(before, turns, opening)
    and opening.turn < turns.size
    and after.pieces
      == before.pieces + [Piece { stamp: turns[opening.turn], middle: opening.center }]
}

// Adds the shape, at the first of its turns that fits, and returns the gap that it went into.
pub fn tuck(edit tile: Tile, turns: [Stamp]) -> Opening? {
  claim (result is none) == is_full(old tile, turns)
  claim if result is none { identical(tile, old tile) }
  claim if result is some(opening) { is_tucked(old tile, tile, turns, opening) }

  opening = try largest_opening(tile, turns)
  _ = tile.add(turns[opening.turn], opening.center)
  opening
}

fn largest_opening(tile: Tile, turns: [Stamp]) -> Opening? {
  claim (result is none) == is_full(tile, turns)
  claim if result is some(opening) {
    is_largest(tile, turns, opening)
      and opening.turn < turns.size
      and tile.has_room(turns[opening.turn], opening.center)
  }

  sizes = gaps.measure(tile)
  var best: Opening? = none
  for index in 0..side * side {
    invariant if best is some(opening) {
      opening.size == sizes.at(opening.center)
        and opening.turn < turns.size
        and tile.has_room(turns[opening.turn], opening.center)
    }

    invariant every cell: Cell {
      if cell.y * side + cell.x < index and can_take(tile, turns, cell) {
        best is some(opening) and sizes.at(cell) <= opening.size
      }
    }

    center = Cell { x: index % side, y: index / side }
    size = sizes.at(center)
    if best is some(opening) and size <= opening.size { continue }
    turn = turns.find_where(stamp => tile.has_room(stamp, center)) else continue
    best = Opening { center, size, turn }
  }

  best
}
