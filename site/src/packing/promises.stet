// The words in which `pack` states the three rules. They speak only of a layout's placements, which
// are what the page draws, and work out each footprint afresh from the order's shapes.
import ../rules/grid { Cell }
import ./layout { Placement }
import ./shapes { Shapes }

pub spec fn lies_on(shapes: Shapes, placement: Placement, cell: Cell) -> Bool {
  any offset in shapes.stamp(placement.motif, placement.turn).footprint {
    placement.middle.plus(offset) == cell
  }
}

// No two shapes share a cell, even across the tile's edges.
pub spec fn are_apart(shapes: Shapes, placements: [Placement]) -> Bool {
  every later in 0..placements.size {
    every earlier in 0..later {
      every cell: Cell {
        not (lies_on(shapes, placements[earlier], cell)
          and lies_on(shapes, placements[later], cell))
      }
    }
  }
}
