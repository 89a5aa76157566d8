// Carries what the rules say of a tile over to the placements that are taken from it.
part of pack

// What every try at a tile has, whether or not it's the one that's kept.
spec fn is_finished(order: Order, shapes: Shapes, layout: Layout) -> Bool {
  layout.order == order
    and are_apart(shapes, layout.placements)
    and layout.dog_count() + layout.dogs_left_out == order.toss.dogs
    and turns_no_dog_away(shapes, layout)
    and identical(layout.stripes, find_stripes(layout.placements, order, shapes))
}

spec fn placed(tile: Tile) -> [Placement] { tile.pieces.map(placement_of) }

// A stamp is true if its footprint is that of its own motif, at its own turn.
spec fn is_true(shapes: Shapes, stamp: Stamp) -> Bool {
  stamp == shapes.stamp(stamp.motif, stamp.turn)
}

spec fn are_true(shapes: Shapes, pieces: [Piece]) -> Bool {
  every piece in pieces { is_true(shapes, piece.stamp) }
}

spec fn has_every_turn(stamps: [Stamp], motif: Motif) -> Bool {
  every step in 0..24 {
    any stamp in stamps { stamp.motif == motif and stamp.turn == usual_turn(step) }
  }
}

proof fn same_cells(shapes: Shapes, tile: Tile) {
  require are_true(shapes, tile.pieces)
  claim every cell: Cell { tile.is_taken(cell) == is_taken(shapes, placed(tile), cell) }
}

proof fn stamp_fits(shapes: Shapes, tile: Tile, stamp: Stamp, middle: Cell) {
  spec newcomer = Placement { motif: stamp.motif, turn: stamp.turn, middle }

  require are_true(shapes, tile.pieces) and is_true(shapes, stamp)

  claim if has_room(shapes, placed(tile), newcomer) { tile.has_room(stamp, middle) }

  same_cells(shapes, tile)
  prove every offset in stamp.footprint { lies_on(shapes, newcomer, middle.plus(offset)) }
}

proof fn same_room(shapes: Shapes, tile: Tile, stamps: [Stamp], motif: Motif, middle: Cell) {
  require are_true(shapes, tile.pieces) and has_every_turn(stamps, motif)
  require every stamp in stamps { is_true(shapes, stamp) }
  claim if can_take(shapes, placed(tile), motif, middle) { tuck.can_take(tile, stamps, middle) }

  prove every stamp in stamps {
    if has_room(shapes, placed(tile), Placement { motif: stamp.motif, turn: stamp.turn, middle }) {
      tile.has_room(stamp, middle)
    }
  } by {
    stamp_fits(shapes, tile, stamp, middle)
  }
}

proof fn full_tile(shapes: Shapes, tile: Tile, stamps: [Stamp], motif: Motif) {
  require are_true(shapes, tile.pieces) and has_every_turn(stamps, motif)
  require every stamp in stamps { is_true(shapes, stamp) }
  require tuck.is_full(tile, stamps)
  claim fits_nowhere(shapes, placed(tile), motif)

  prove every middle: Cell { not can_take(shapes, placed(tile), motif, middle) } by {
    same_room(shapes, tile, stamps, motif, middle)
  }
}
