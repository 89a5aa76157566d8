// The words in which `pack` states the three rules. They speak only of a layout's placements, which
// are what the page draws, and work out each footprint afresh from the order's shapes.
import ../rules/grid { Cell }
import ../rules/motif { Motif, Turn }
import ./layout { Layout, Placement }
import ./shapes { Shapes }

pub spec fn lies_on(shapes: Shapes, placement: Placement, cell: Cell) -> Bool {
  any offset in shapes.stamp(placement.motif, placement.turn).footprint {
    placement.middle.plus(offset) == cell
  }
}

pub spec fn is_taken(shapes: Shapes, placements: [Placement], cell: Cell) -> Bool {
  any placement in placements { lies_on(shapes, placement, cell) }
}

// No two shapes share a cell, even across the tile's edges.
pub spec fn are_apart(shapes: Shapes, placements: [Placement]) -> Bool {
  every later in 0..placements.size {
    every earlier in 0..later {
      every cell: Cell {
        not (lies_on(shapes, placements[earlier], cell)
          and lies_on(shapes, placements[later], cell))
      }
    }
  }
}

// The 24 turns that a shape is tried at. Each is 15 degrees on from the last, and its mirror image.
pub spec fn usual_turn(step: Int) -> Turn {
  require 0 <= step < 24

  Turn { degrees: 7 + 15 * step, is_mirrored: step % 2 == 1 }
}

pub spec fn has_room(shapes: Shapes, placements: [Placement], newcomer: Placement) -> Bool {
  every cell: Cell {
    not (lies_on(shapes, newcomer, cell) and is_taken(shapes, placements, cell))
  }
}

pub spec fn can_take(shapes: Shapes, placements: [Placement], motif: Motif, middle: Cell) -> Bool {
  any step in 0..24 {
    has_room(shapes, placements, Placement { motif, turn: usual_turn(step), middle })
  }
}

pub spec fn fits_nowhere(shapes: Shapes, placements: [Placement], motif: Motif) -> Bool {
  every middle: Cell { not can_take(shapes, placements, motif, middle) }
}

pub spec fn dogs_among(placements: [Placement]) -> [Placement] {
  placements.filter(placement => placement.motif is :dog(_))
}

// If a dog was left out, no chosen pose fits among the dogs that are there. Fillers are no excuse.
pub spec fn turns_no_dog_away(shapes: Shapes, layout: Layout) -> Bool {
  layout.dogs_left_out == 0 or every pose in 0..layout.order.poses.size {
    fits_nowhere(shapes, dogs_among(layout.placements), :dog(pose))
  }
}
